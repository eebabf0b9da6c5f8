import /tests/model { Job }

fn groups_of(job: Job, seed: Int, max_size: Int = 99) -> List<List<u32>> {
  var rng = random.new(seed)
  members = pair_up(job.finest(), job.placement, max_size, edit rng).members
  List.filled_by(members.count(), group => copy members.row(group))
}

fn square(placement: [u32]) -> Job {
  Job.new([(0, 1, 9), (1, 2, 1), (2, 3, 9), (3, 0, 1)], placement, [9, 9])
}

test "the strongest links pair, in whatever order the nodes are visited" (seed: Int) {
  expect groups_of(square([0, 0, 0, 0]), seed) == [[0, 1], [2, 3]]
}

test "a pair stays within a zone and the size limit" (seed: Int) {
  expect groups_of(square([0, 1, 1, 0]), seed) == [[0, 3], [1, 2]]
  expect groups_of(square([0, 0, 0, 0]), seed, max_size: 1) == [[0], [1], [2], [3]]
}

test "pinned nodes only join those pinned to the same rack" (seed: Int) {
  job = Job { ..square([0, 0, 0, 1]), pinned: [1, 0, 1, 1] }
  expect groups_of(job, seed) == [[1], [0, 2], [3]]
}

test "a star halves, though its leaves aren't linked" (seed: Int) {
  job = Job.new(List.filled_by(19, leaf => (0, leaf + 1, 1)), List.filled(20, u32(0)), [20])
  expect groups_of(job, seed).size == 10
}

test "nodes with no links pair within their rack, while they're small" (seed: Int) {
  job = Job { ..Job.new([], [0, 1, 0, 1, 1], [99, 99]), sizes: [1, 1, 1, 1, 50] }
  expect groups_of(job, seed) == [[0, 2], [1, 3], [4]]

  var rng = random.new(seed)
  expect pair_up(job.finest(), [0, 0, 0, 0, 0], 99, edit rng).group_of == [0, 1, 0, 1, 2]
}

test "followers pair if they follow the same pinned node, about as strongly" (seed: Int) {
  edges = [(2, 0, 4), (3, 1, 4), (4, 0, 5), (4, 1, 1), (5, 1, 4), (6, 0, 40)]
  job = Job { ..Job.new(edges, [0, 1, 0, 0, 0, 0, 0], [99, 99]), pinned: [1, 1, 0, 0, 0, 0, 0] }
  expect groups_of(job, seed) == [[2, 4], [3, 5], [6], [0], [1]]
}
