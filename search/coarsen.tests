import /tests/jobs { even_row }
import /tests/model { Job }
import /tests/random_jobs { partly_idle_job, random_job }
import ./layout { Layout }

test "a placement of a coarse level measures the same when it's expanded" (seed: Int) {
  job = random_job(seed, 40)
  var rng = random.new(seed)
  coarser = coarsen(job.finest(), List.filled(40, u32(0)), 20, edit rng) else return
  groups = coarser.level
  racks = List.filled_by(groups.node_count(), _ => u32(rng.below(job.capacities.size)))
  expanded = coarser.parents.map(parent => racks[parent])

  layout = Layout.new(groups, job.constraints(), racks)
  expect layout.rooms == job.rooms(expanded)
  expect layout.unspent == job.move_budget - job.moved(expanded)
  for item, parent in coarser.parents { expect groups.is_pinned[parent] == (job.pinned[item] != 0) }

  var crossing_both_ways = 0.0
  for node, rack in racks {
    for link in groups.links.row(node) {
      if racks[link.to] != rack { crossing_both_ways += link.weight }
    }
  }

  expect crossing_both_ways == F64(2 * job.crossing(expanded))
}

test "a path collapses to one node in each zone" {
  placement = List.filled_by(16, item => u32(item / 8))
  job = Job.new(even_row(16), placement, [8, 8])
  var rng = random.new(0), coarsest = Coarser { level: job.finest(), parents: [], zones: placement }
  while coarsen(coarsest.level, coarsest.zones, 8, edit rng) is some(next) { coarsest = next }
  expect coarsest.level.sizes == [8, 8] and coarsest.zones == [0, 1]
}

// The search holds every level at once, and refines each of them.
test "the coarser levels together have at most twice as many nodes as there are items" (
  seed: Int,
  is_one_zone: Bool,
) {
  job = partly_idle_job(seed)
  zones = job.placement.map(rack => if is_one_zone { 0 } else { rack })
  var rng = random.new(seed), coarsest = Coarser { level: job.finest(), parents: [], zones }
  var node_total = 0
  while coarsen(coarsest.level, coarsest.zones, 12_000, edit rng) is some(next) {
    node_total += next.level.node_count()
    coarsest = next
  }

  expect node_total <= 2 * job.sizes.size
}
