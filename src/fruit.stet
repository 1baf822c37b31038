// What a fruit needs from the compartment that it travels in.

// Temperatures in tenths of a degree Celsius, including both ends.
pub data TemperatureRange { min_tenths: Int, max_tenths: Int }

pub spec fn includes(range: TemperatureRange, tenths: Int) -> Bool {
  range.min_tenths <= tenths <= range.max_tenths
}

// Returns the temperatures that are in all of the ranges. If there are none, its minimum is above
// its maximum.
pub fn common_range(ranges: [TemperatureRange]) -> TemperatureRange? {
  TemperatureRange {
    min_tenths: (try ranges.max_by(range => range.min_tenths)).min_tenths,
    max_tenths: (try ranges.min_by(range => range.max_tenths)).max_tenths,
  }
}

pub data Fruit {
  // Your own number for it.
  id: Int,
  temperature: TemperatureRange,
  // The ids of fruits that it can't share a compartment with. It's enough for either to name the
  // other, and these needn't be in the plan.
  bad_companions: List<Int>,
}

pub type ValidFruit = Fruit where it.temperature.min_tenths <= it.temperature.max_tenths

pub fn Fruit.shares_temperature_with(self, other: Fruit) -> Bool {
  max(@temperature.min_tenths, other.temperature.min_tenths)
    <= min(@temperature.max_tenths, other.temperature.max_tenths)
}

pub fn Fruit.clashes_with(self, other: Fruit) -> Bool {
  @bad_companions.has(other.id) or other.bad_companions.has(@id)
}

pub fn Fruit.can_travel_with(self, other: Fruit) -> Bool {
  @shares_temperature_with(other) and not @clashes_with(other)
}
