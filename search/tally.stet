// Adds up weights by a node's or a rack's number. Clearing it takes time only for the keys that
// were used, so one tally serves for many short rows.

pub type Tally { pub readonly totals: List<F64>, keys: List<u32>, key_count: Size = 0 }
  claim @keys.size == @totals.size + 1 and @key_count == @totals.count(total => total >= 1.0)
  // A key is listed exactly if it has a total.
  claim every key in @keys[..@key_count] { key < @totals.size and @totals[key] >= 1.0 }
  claim every key, total in @totals {
    total == 0.0 or (total >= 1.0 and any used in @keys[..@key_count] { used == key })
  }

// Keys run from 0 up to `key_limit`.
pub fn Tally.new(key_limit: Size) -> Tally {
  claim result.totals.size == key_limit

  Tally { totals: List.filled(key_limit, 0.0), keys: List.filled(key_limit + 1, u32(0)) }
}

// The weight has to be positive, since a total of 0 marks a key that's unused.
pub inline fn Tally.add(edit self, key: u32, weight: F64) {
  proved require key < @totals.size and weight >= 1.0
  claim @totals.size == old @totals.size

  // Whether a key is new can't be predicted, so it's always stored, and only counted if it is.
  @keys[@key_count] = key
  @key_count += Int(@totals[key] == 0.0)
  @totals[key] += weight
}

pub fn Tally.used_keys(self) -> [u32] {
  claim every key in result { key < @totals.size and @totals[key] >= 1.0 }
  claim every key, total in @totals {
    total == 0.0 or any used in result { used == key }
  }

  @keys[..@key_count]
}

pub fn Tally.total(self, key: u32) -> F64 {
  proved require key < @totals.size

  @totals[key]
}

pub fn Tally.clear(edit self) {
  claim @totals.size == old @totals.size and every total in @totals { total == 0.0 }

  for at, key in @keys[..@key_count] {
    invariant every each, total in @totals {
      total == 0.0 or any later in at..@key_count { @keys[later] == each }
    }

    @totals[key] = 0.0
  }

  @key_count = 0
}
