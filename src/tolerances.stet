// How far a value has to move before that's more than noise.

// A source that's held and read back may wander by this share of its value, which is 0.2%.
pub const wander = 0.002

// How many times the noise it takes to separate two steps, and to span a stepped column.
pub const gap_in_noises = 5.0
pub const spread_in_noises = 50.0

// With no measure of the noise, a change of over 2% is taken to be meant.
pub fn is_over_two_percent(change: F64, value: F64) -> Bool { 50.0 * change.abs() > value.abs() }

// The same for a source, whose noise doesn't shrink near 0. Below 1 V, it takes 20 mV.
pub fn is_beyond_noise(change: F64, value: F64) -> Bool {
  is_over_two_percent(change, max(value.abs(), 1.0))
}
