// The rangers' limits on how many fires may reach each shelter.
//
// Limits only judge counts. They're kept out of the country, so neither a plan nor a trial can see
// them, and a report for sharing can have them without having a place.

pub type Percent = Int where 0 <= it <= 100

// `shelter` is a position in the country's list, and `fires` is how many may reach it.
pub data Limit { shelter: Size, percent: Percent, fires: Size }

pub fn Limit.new(shelter: Size, percent: Percent, fire_count: Size) -> Limit {
  Limit { shelter, percent, fires: fire_count * percent / 100 }
}

// How many fires are above this limit. `reached` has a count for each shelter.
pub fn Limit.excess(self, reached: [Size]) -> Size { max(reached[@shelter] - @fires, 0) }

// A plan keeps the limits if this is 0.
pub fn over(limits: [Limit], reached: [Size]) -> Int { limits.sum(limit => limit.excess(reached)) }

pub fn parse_percent(word: Str) -> Percent? {
  digits = try word.strip_suffix("%")
  Percent.of(try digits.parse_digits(10))
}

expect [0, 8, 9, 33, 34, 100].map(percent => Limit(0, percent, 12).fires) == [0, 0, 1, 3, 4, 12]

// A shelter that's well under its limit doesn't make up for another.
expect over([Limit(0, 25, 12), Limit(2, 50, 12), Limit(3, 0, 12)], [5, 12, 0, 1]) == 3
