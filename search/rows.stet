// Rows of different lengths, stored end to end in one list.

import parallel

// A batch has scratch space of its own to set up, so there are few, and none is small.
const max_batches = 8
const min_batch_size = 256

// Any entries after the last start belong to the row that's being built.
pub type Rows<T: Plain> { pub readonly starts: List<Int>, pub readonly entries: List<T> }
  claim divides(@starts, @entries.size)

pub spec fn divides(starts: [Int], size: Int) -> Bool {
  starts.size > 0
    and starts[0] == 0
    and (every start in starts { 0 <= start <= size })
    and every at in 1..starts.size { starts[at - 1] <= starts[at] }
}

pub fn Rows.new() -> Rows<T> { Rows { starts: [0], entries: [] } }

pub fn Rows.of(take starts: List<Int>, take entries: List<T>) -> Rows<T> {
  proved require divides(starts, entries.size)

  Rows { starts, entries }
}

pub fn Rows.count(self) -> Size { @starts.size - 1 }

pub fn Rows.row(self, index: Int) -> [T] {
  proved require 0 <= index < @count()

  @entries[@starts[index]..@starts[index + 1]]
}

// Adds an entry to the row that's being built.
pub fn Rows.push(edit self, entry: T) { @entries.push(entry) }

pub fn Rows.end_row(edit self) { @starts.push(@entries.size) }

// No row is being built.
pub spec fn Rows.is_closed(self) -> Bool { @starts[@starts.size - 1] == @entries.size }

pub fn Rows.add_row(edit self, row: [T]) {
  proved require @is_closed()
  claim @is_closed() and @count() == (old self).count() + 1
  claim identical(@entries, old @entries + row) and identical(@row(@count() - 1), row)
  claim every index in 0..@count() - 1 { identical(@row(index), (old self).row(index)) }

  @entries.extend(row)
  @end_row()
}

fn Rows.append(edit self, more: Rows<T>) {
  claim @count() == (old self).count() + more.count()
  claim identical(@entries, old @entries + more.entries)

  base = @entries.size
  @entries.extend(more.entries)
  for end in more.starts[1..] { @starts.push(base + end) }
}

// Builds `count` rows on several threads. `build(first, end)` returns the rows in that range.
pub inline fn in_batches<T: Plain>(count: Size, build: pure fn(Int, Int) -> Rows<T>) -> Rows<T> {
  batch_count = min(count / min_batch_size, max_batches)
  if batch_count < 2 { return build(0, count) }

  bounds = List.filled_by(batch_count + 1, batch => count * batch / batch_count)
  batches = parallel.filled_by(batch_count, batch => build(bounds[batch], bounds[batch + 1]))
  join(batches, proof_only(bounds))
}

fn join<T: Plain>(take batches: List<Rows<T>>, bounds: ProofOnly<List<Int>>) -> Rows<T> {
  spec all = old batches
  spec is_cut_at_bounds = every at, batch in all { batch.count() == bounds[at + 1] - bounds[at] }

  proved require batches.size <= max_batches and bounds.size == batches.size + 1
  claim if is_cut_at_bounds { result.count() == bounds[all.size] - bounds[0] }
  claim identical(result.entries, all.flat_map(batch => batch.entries))

  var joined = Rows<T>()
  joined.entries.reserve(batches.sum(batch => batch.entries.size))
  for batch in take batches { joined.append(batch) }

  joined
}
