// The rangers' limits on how many fires may reach each shelter.
//
// Limits only judge counts. They're kept out of the country, so neither a plan nor a trial can see
// them, and a report for sharing can have them without having a place.

pub type Percent = Int where 0 <= it <= 100

// `shelter` is a position in the country's list, and `fires` is how many may reach it.
pub data Limit { shelter: Size, percent: Percent, fires: Size }

// Whether a limit allows all the fires that fit in its percent, and not one more.
pub spec fn Limit.is_share_of(self, fire_count: Int) -> Bool {
  100 * @fires <= @percent * fire_count < 100 * (@fires + 1)
}

pub fn Limit.new(shelter: Size, percent: Percent, fire_count: Size) -> Limit {
  claim result.shelter == shelter and result.percent == percent and result.is_share_of(fire_count)

  Limit { shelter, percent, fires: fire_count * percent / 100 }
}

// How many fires are above this limit. `reached` has a count for each shelter.
pub fn Limit.excess(self, reached: [Size]) -> Size { max(reached[@shelter] - @fires, 0) }

pub spec fn are_kept(limits: [Limit], reached: [Int]) -> Bool {
  every limit in limits {
    limit.shelter < reached.size and reached[limit.shelter] <= limit.fires
  }
}

pub fn over(limits: [Limit], reached: [Size]) -> Int {
  claim (result == 0) == are_kept(limits, reached)

  limits.sum(limit => limit.excess(reached))
}

pub spec fn is_written_percent(word: [u8], percent: Int) -> Bool {
  word.size > 0 and word[word.size - 1] == '%' and word[..word.size - 1].parse_digits(10) == percent
}

pub fn parse_percent(word: Str) -> Percent? {
  claim if result is some(percent) { is_written_percent(word, percent) }

  digits = try word.strip_suffix("%")
  Percent.of(try digits.parse_digits(10))
}

expect [0, 8, 9, 33, 34, 100].map(percent => Limit(0, percent, 12).fires) == [0, 0, 1, 3, 4, 12]

// A shelter that's well under its limit doesn't make up for another.
expect over([Limit(0, 25, 12), Limit(2, 50, 12), Limit(3, 0, 12)], [5, 12, 0, 1]) == 3
