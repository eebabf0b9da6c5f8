import /tests/jobs { row }
import /tests/model { Job }

fn relieved(job: Job, fault: Fault = :excess) -> List<u32> {
  items = job.finest()
  var layout = Layout.new(items, job.constraints(), job.placement)
  mend(edit layout, Terms { price: 0.0 }, fault)
  layout.racks
}

// Three items in a row, on a rack that holds two. The last is the most loosely tied.
fn crowded() -> Job { Job.new(row([5, 3]), [0, 0, 0], [2, 0, 1]) }

test "the most loosely tied item that's free to leave goes to a rack with room" {
  expect relieved(crowded()) == [0, 0, 2]
  expect relieved(Job { ..crowded(), pinned: [0, 0, 1] }) == [2, 0, 0]
}

test "what leaves is spread over the racks as they fill up" {
  expect relieved(Job.new([], [0, 0, 0, 0], [1, 1, 1, 1])).sorted() == [0, 1, 2, 3]
}

test "nothing leaves without room and budget" {
  expect relieved(Job { ..crowded(), capacities: [2, 0, 0] }) == [0, 0, 0]
  expect relieved(Job { ..crowded(), move_budget: 0 }) == [0, 0, 0]
}

test "what leaves goes where it's needed, though another rack has more room" {
  expect relieved(Job { ..crowded(), capacities: [2, 9, 1], floors: [0, 0, 1] }) == [0, 0, 2]
}

test "a rack is filled with the most loosely tied items that others can spare" {
  job = Job { ..crowded(), capacities: [9, 9], floors: [0, 2] }
  expect relieved(job, :shortfall) == [0, 1, 1]
  expect relieved(Job { ..job, floors: [2, 2] }, :shortfall) == [0, 0, 1]
  expect relieved(Job { ..job, move_budget: 1 }, :shortfall) == [0, 0, 1]
  expect relieved(Job { ..job, capacities: [9, 9, 9], floors: [1, 1, 1] }, :shortfall).sorted()
    == [0, 1, 2]
}

test "the moves that gained the least are taken back, until the budget covers the rest" {
  star = Job.new([(1, 0, 2), (2, 0, 8), (3, 0, 6)], [0, 1, 1, 1], [9, 9])
  job = Job { ..star, move_budget: 1 }
  items = job.finest()
  var layout = Layout.new(items, job.constraints(), [0, 0, 0, 0])
  get_within_budget(edit layout)
  expect layout.racks == [0, 1, 0, 1]
}

test "taking moves back leaves enough of the budget for the shortfall" {
  job = Job {
    ..Job.new([(1, 0, 2), (2, 0, 8)], [0, 1, 1], [9, 9, 9]),
    floors: [0, 0, 1],
    move_budget: 2,
  }

  items = job.finest()
  var layout = Layout.new(items, job.constraints(), [0, 0, 0])
  get_within_budget(edit layout)
  expect layout.racks == [0, 1, 0]
}

test "filling goes on to small items, if thousands of large ones come first and don't fit" {
  var job = Job { ..Job.new([], [], [1 << 20, 5]), floors: [0, 5] }
  for _ in 0..3_000 { job.add_item(100, 0, []) }
  job.add_item(5, 0, [(0, 9)])
  expect job.loads(relieved(job, :shortfall))[1] == 5
}

test "spare moves are taken back from the edge of a group, while there's room and no floor to meet" {
  job = Job.new(row([5, 5, 5]), [0, 0, 0, 0], [9, 9])
  (limited, left): (Job, List<u32>) = each(
    (job, [0, 0, 0, 0]),
    (Job { ..job, floors: [0, 1] }, [0, 0, 0, 1]),
    (Job { ..job, capacities: [2, 9] }, [0, 0, 1, 1]),
  )

  items = limited.finest()
  var layout = Layout.new(items, limited.constraints(), [0, 1, 1, 1])
  send_home_by_traffic(edit layout)
  expect layout.racks == left
}
