// Rows of different lengths, stored end to end in one list.

pub data Rows<T: Plain> { starts: List<Int> = [0], entries: List<T> = [] }

pub fn Rows.count(self) -> Size { @starts.size - 1 }

pub fn Rows.row(self, index: Int) -> [T] { @entries[@starts[index]..@starts[index + 1]] }

pub fn Rows.map<T: Plain, U: Plain>(self, f: fn([T]) -> U) -> List<U> {
  List.filled_by(@count(), index => f(@row(index)))
}

// Adds an entry to the row that's being built.
pub fn Rows.push(edit self, entry: T) { @entries.push(entry) }

pub fn Rows.end_row(edit self) { @starts.push(@entries.size) }
