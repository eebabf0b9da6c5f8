import /tests/jobs { Job }

fn relieved(job: Job) -> List<u32> {
  items = job.finest()
  var layout = Layout.new(items, job.limits(), job.placement)
  relieve_racks(edit layout, Terms { price: 0.0 })
  layout.racks
}

// Three items in a row, on a rack that holds two. The last is the most loosely tied.
fn crowded() -> Job { Job.new([(0, 1, 5), (1, 2, 3)], [0, 0, 0], [2, 0, 1]) }

test "the most loosely tied item that's free to leave goes to a rack with room" {
  expect relieved(crowded()) == [0, 0, 2]
  expect relieved(Job { ..crowded(), pinned: [0, 0, 1] }) == [2, 0, 0]
}

test "what leaves is spread over the racks as they fill up" {
  expect relieved(Job.new([], [0, 0, 0, 0], [1, 1, 1, 1])).sorted() == [0, 1, 2, 3]
}

test "nothing leaves without room and budget" {
  expect relieved(Job { ..crowded(), capacities: [2, 0, 0] }) == [0, 0, 0]
  expect relieved(Job { ..crowded(), move_budget: 0 }) == [0, 0, 0]
}

test "the moves that gained the least are taken back, until the budget covers the rest" {
  star = Job.new([(1, 0, 2), (2, 0, 8), (3, 0, 6)], [0, 1, 1, 1], [9, 9])
  job = Job { ..star, move_budget: 1 }
  items = job.finest()
  var layout = Layout.new(items, job.limits(), [0, 0, 0, 0])
  get_within_budget(edit layout)
  expect layout.racks == [0, 1, 0, 1]
}
