// Shows that collapsing nodes into groups loses none of their data, homes or pins.

part of coarsen

spec fn groups_nodes_of(grouping: Grouping, fine: Level) -> Bool {
  grouping.group_of.size == fine.sizes.size
    and grouping.is_complete()
    and every group in 0..grouping.members.count() {
      every node in grouping.nodes_in(group) {
        fine.pin_of(node) == fine.pin_of(grouping.nodes_in(group)[0])
      }
    }
}

spec fn is_collapsed(coarse: Level, grouping: Grouping, fine: Level) -> Bool {
  coarse.sizes.size == grouping.members.count()
    and coarse.rack_count == fine.rack_count
    and (every node, group in grouping.group_of { coarse.pin_of(group) == fine.pin_of(node) })
    and every group, size in coarse.sizes {
      size == total_size(fine, grouping.nodes_in(group))
        and are_gathered(coarse.homes_of(group), fine, grouping.nodes_in(group))
    }
}

spec fn total_size(fine: Level, nodes: [u32]) -> Int {
  nodes.sum(node => fine.sizes.get(node) else 0)
}

// The homes hold what the nodes' homes do, on each rack and in all.
spec fn are_gathered(homes: [Home], fine: Level, nodes: [u32]) -> Bool {
  (homes.size > 0) == (nodes.size > 0)
    and homes.sum(home => home.size) == total_size(fine, nodes)
    and (every rack: u32 {
      size_on(homes, rack) == nodes.sum(node => size_on(fine.homes_of(node), rack))
    })
    and every home in homes {
      home.size >= 0
        and home.rack < fine.rack_count
        and any node in nodes { fine.pin_of(node) < 0 or fine.pin_of(node) == home.rack }
    }
}

spec fn are_merged(homes: [Home], fine: Level, nodes: [u32]) -> Bool {
  is_in_rack_order(homes) and are_gathered(homes, fine, nodes)
}

spec fn holds_the_same(homes: [Home], others: [Home]) -> Bool {
  (homes.size > 0) == (others.size > 0)
    and homes.sum(home => home.size) == others.sum(home => home.size)
    and (every rack: u32 { size_on(homes, rack) == size_on(others, rack) })
    and every home in homes {
      home.size >= 0 and any other in others { other.rack == home.rack }
    }
}

proof fn sorting_keeps_homes(unsorted: [Home], sorted: [Home], fine: Level, nodes: [u32]) {
  require is_permutation(sorted, unsorted), are_gathered(unsorted, fine, nodes)
  claim are_gathered(sorted, fine, nodes)
}

proof fn sizes_carry_over(grouping: Grouping, fine: Level) {
  spec groups = range_list(0, grouping.members.count())

  require fine.is_valid(), groups_nodes_of(grouping, fine)

  claim groups.sum(group => total_size(fine, grouping.nodes_in(group))) == fine.sizes.sum()
  claim every group in 0..groups.size {
    0 <= total_size(fine, grouping.nodes_in(group)) <= fine.sizes.sum()
  }

  grouping.keeps_totals(node => fine.sizes.get(node) else 0)
  prove every group in 0..groups.size { total_size(fine, grouping.nodes_in(group)) >= 0 }
}

proof fn merging_collapses(coarse: Level, grouping: Grouping, fine: Level) {
  spec count = grouping.members.count()

  require fine.is_valid(), groups_nodes_of(grouping, fine), coarse.rack_count == fine.rack_count
  require coarse.links.count() == coarse.homes.count() == coarse.volumes.size == count
  require coarse.sizes.size == coarse.is_pinned.size == count
  require are_links(coarse.links.entries, count), can_be_totaled(coarse.sizes)
  require every group, size in coarse.sizes { size == total_size(fine, grouping.nodes_in(group)) }
  require every group in 0..count {
    are_merged(coarse.homes.row(group), fine, grouping.nodes_in(group))
  }

  require every group, is_pinned in coarse.is_pinned {
    is_pinned == fine.is_pinned[grouping.nodes_in(group)[0]]
  }

  claim coarse.is_valid() and is_collapsed(coarse, grouping, fine)

  prove every group in 0..count {
    are_homes(coarse.homes_of(group), coarse.sizes[group], fine.rack_count)
  }

  prove every group in 0..count {
    (not coarse.is_pinned[group] or coarse.homes_of(group).size == 1)
      and coarse.pin_of(group) == fine.pin_of(grouping.nodes_in(group)[0])
  } by {
    pins_merge(
      coarse.homes_of(group),
      fine,
      grouping.nodes_in(group),
      fine.pin_of(grouping.nodes_in(group)[0]),
    )
  }

  prove every node, group in grouping.group_of {
    fine.pin_of(node) == fine.pin_of(grouping.nodes_in(group)[0])
  } by {
    grouping.lists(node)
  }
}

proof fn pins_merge(homes: [Home], fine: Level, nodes: [u32], pin: Int) {
  require are_merged(homes, fine, nodes),
    nodes.size > 0,
    every node in nodes { fine.pin_of(node) == pin }
  claim pin < 0 or (homes.size == 1 and homes[0].rack == pin)
}

proof fn expanding_keeps_pins(coarse: Level, grouping: Grouping, fine: Level, racks: [u32]) {
  require groups_nodes_of(grouping, fine),
    is_collapsed(coarse, grouping, fine),
    coarse.admits(racks)
  claim fine.admits(expanded(grouping.group_of, racks))
}

proof fn expanding_keeps_moved_size(coarse: Level, grouping: Grouping, fine: Level, racks: [u32]) {
  spec fine_racks = expanded(grouping.group_of, racks)

  require groups_nodes_of(grouping, fine),
    is_collapsed(coarse, grouping, fine),
    racks.size == coarse.sizes.size

  claim fine.moved_size(fine_racks) == coarse.moved_size(racks)

  grouping.keeps_totals(node => fine.size_away(node, fine_racks.get(node) else 0))
  prove every group in 0..racks.size {
    coarse.size_away(group, racks[group])
      == grouping.nodes_in(group).sum(node => fine.size_away(node, fine_racks.get(node) else 0))
  } by {
    prove coarse.size_away(group, racks[group])
      == grouping.nodes_in(group).sum(node => fine.size_away(node, racks[group]))
  }
}

proof fn zones_carry_over(coarser: Coarser, grouping: Grouping, fine: Level, zones: [u32]) {
  require groups_nodes_of(grouping, fine),
    is_collapsed(coarser.level, grouping, fine),
    are_zones(zones, fine)
  require only_joins_alike(grouping.group_of, fine, zones), coarser.parents == grouping.group_of
  require coarser.zones.size == grouping.members.count()
  require every group, zone in coarser.zones { zones.get(grouping.nodes_in(group)[0]) == zone }
  claim coarser.keeps_zones(fine, zones)
}

proof fn rounds_combine(fine: Level, zones: [u32], first: Coarser, second: Coarser, both: Coarser) {
  require first.stands_for(fine), first.keeps_zones(fine, zones)
  require second.stands_for(first.level), second.keeps_zones(first.level, first.zones)
  require identical(both.level, second.level), both.zones == second.zones
  require both.parents == expanded(first.parents, second.parents)
  claim both.stands_for(fine) and both.keeps_zones(fine, zones)

  prove every racks: List<u32> {
    if both.level.admits(racks) { expands_well(both.level, both.parents, fine, racks) }
  } by {
    prove expanded(both.parents, racks) == expanded(first.parents, expanded(second.parents, racks))
  }
}
