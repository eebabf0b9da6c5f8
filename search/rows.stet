// Rows of different lengths, stored end to end in one list.

import parallel

// A batch has scratch space of its own to set up, so there are few, and none is small.
const max_batches = 8
const min_batch_size = 256

pub data Rows<T: Plain> { starts: List<Int> = [0], entries: List<T> = [] }

pub fn Rows.count(self) -> Size { @starts.size - 1 }

pub fn Rows.row(self, index: Int) -> [T] { @entries[@starts[index]..@starts[index + 1]] }

pub fn Rows.map<T: Plain, U: Plain>(self, f: fn([T]) -> U) -> List<U> {
  List.filled_by(@count(), index => f(@row(index)))
}

// Adds an entry to the row that's being built.
pub fn Rows.push(edit self, entry: T) { @entries.push(entry) }

pub fn Rows.end_row(edit self) { @starts.push(@entries.size) }

// Builds `count` rows on several threads. `build(first, end)` returns the rows in that range.
pub fn in_batches<T: Plain>(count: Size, build: pure fn(Int, Int) -> Rows<T>) -> Rows<T> {
  batch_count = min(count / min_batch_size, max_batches)
  if batch_count < 2 { return build(0, count) }

  batches = parallel.filled_by(batch_count, batch => {
    build(count * batch / batch_count, count * (batch + 1) / batch_count)
  })

  var joined = Rows<T> {}
  joined.entries.reserve(batches.sum(batch => batch.entries.size))
  for batch in take batches {
    for end in batch.starts[1..] { joined.starts.push(joined.entries.size + end) }
    joined.entries.extend(batch.entries)
  }

  joined
}
