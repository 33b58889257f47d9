// What a report is made from.
//
// Findings hold only counts, limits on them, positions in lists, how long the fires were followed
// and the lengths of two ticks. Keep cells, names and arrival times out of them: then a report for
// sharing, which sees nothing else, has no location to give away.
import ./limits { Limit, over }
import ./ticks { Ticks }

pub data Row { patches: List<Size>, days: Size, reached: List<Size> }

// Which plans were tried: all that the rules allow, some of those, or ones that the rangers chose.
pub type Coverage = all(Size) | part(Size) | chosen

// The coverage after some more plans, which may not be all those of their size.
pub fn Coverage.adding(self, more: Size, is_complete: Bool) -> Coverage {
  match self {
    :all(tried) if is_complete => :all(tried + more)
    :all(tried) | :part(tried) => :part(tried + more)
    :chosen => :chosen
  }
}

// Which plans of the ranking are listed: the first few, or the highest for each number of days.
pub type Listing = top(Size) | by_days

// What a report says of keeping the limits. Apart from `kept_already`, it speaks only for the plans
// that have the included patches, so its wording has to name those.
pub type Verdict = kept_already | kept_in(days: Size) | impossible | not_found

pub data Findings {
  fire_count: Size where it >= 1,
  minutes: Size,  // How long the fires were followed.
  ticks: Ticks,
  workdays: Size,
  no_clearing: List<Size>,  // The number of fires that reach each shelter.
  ranked: List<Row>,
  listing: Listing,
  coverage: Coverage,
  included: List<Size>,  // Only plans with all of these patches were tried.
  limits: List<Limit>,
  fewest_days: Size?,  // Of any plan that was tried and keeps the limits, even if it isn't listed.
}

pub fn Findings.verdict(self) -> Verdict {
  if over(@limits, @no_clearing) == 0 { return :kept_already }
  if @fewest_days is some(days) { return :kept_in(days) }
  if @coverage is :all(_) { :impossible } else { :not_found }
}
