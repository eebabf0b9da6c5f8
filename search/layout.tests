import /tests/model { Job }
import /tests/random_jobs { random_job, with_floors }

fn Layout.expect_to_match(self, job: Job) {
  expect @rooms == job.rooms(@racks)
  expect @excess == -job.rooms(@racks).filter(room => room < 0).sum()
  expect @shortfall == job.imbalance(@racks).1
  expect @unspent == job.move_budget - job.moved(@racks)
  gain = job.crossing(job.placement) - job.crossing(@racks)
  expect @change_since(0) == (F64(gain), job.moved(@racks))
}

test "the running totals and bounds hold through any moves" (seed: Int, moves: List<(u8, u8)>) {
  job = with_floors(random_job(seed, 12), seed)
  items = job.finest()
  var layout = Layout.new(items, job.constraints(), job.placement)
  for (node_choice, rack_choice) in moves {
    node = u32(node_choice % 12)
    rack = u32(rack_choice % job.capacities.size)
    outlook = layout.outlooks[node]
    found = layout.best_offer(node, rack, _ => 0.0, (_, move) => move.to == rack)
    expect (found is none) == (job.pinned[node] != 0 or layout.racks[node] == rack)

    offer = found else continue
    expect offer.move.gain <= outlook.most_gain and F32(offer.move.cost) >= outlook.least_cost
    layout.make(offer.move)
    layout.expect_to_match(job)
  }

  layout.roll_back_to(0)
  expect layout.racks == job.placement
  layout.expect_to_match(job)
}

test "a move onto a full rack needs the budget to move something off it too" {
  move_budget = each(1, 2)
  job = Job { ..Job.new([], [0, 1], [1, 1]), move_budget }
  items = job.finest()
  layout = Layout.new(items, job.constraints(), job.placement)
  expect layout.can_afford(Move { node: 0, to: 1, gain: 0.0, cost: 1 }) == (move_budget == 2)
}

test "a move off a rack that's at its floor needs the budget to refill it too" {
  move_budget = each(1, 2)
  job = Job { ..Job.new([], [0, 1], [9, 9]), floors: [1, 0], move_budget }
  items = job.finest()
  layout = Layout.new(items, job.constraints(), job.placement)
  expect not layout.can_spare(0) and layout.can_spare(1)
  expect layout.can_afford(Move { node: 0, to: 1, gain: 0.0, cost: 1 }) == (move_budget == 2)
}
