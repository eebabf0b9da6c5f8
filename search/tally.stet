// Adds up weights by a node's or a rack's number. Clearing it takes time only for the keys that
// were used, so one tally serves for many short rows.

pub type Tally { totals: List<F64>, keys: List<u32>, key_count: Size = 0 }

// Keys run from 0 up to `key_limit`.
pub fn Tally.new(key_limit: Size) -> Tally {
  Tally { totals: List.filled(key_limit, 0.0), keys: List.filled(key_limit + 1, u32(0)) }
}

// The weight has to be positive, since a total of 0 marks a key that's unused.
pub inline fn Tally.add(edit self, key: u32, weight: F64) {
  // Whether a key is new can't be predicted, so it's always stored, and only counted if it is.
  @keys[@key_count] = key
  @key_count += Int(@totals[key] == 0.0)
  @totals[key] += weight
}

pub fn Tally.used_keys(self) -> [u32] { @keys[..@key_count] }

pub fn Tally.total(self, key: u32) -> F64 { @totals[key] }

pub fn Tally.clear(edit self) {
  for key in @keys[..@key_count] { @totals[key] = 0.0 }
  @key_count = 0
}
