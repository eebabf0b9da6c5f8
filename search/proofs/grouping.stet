// Shows that a complete grouping lists every node exactly once.

part of grouping

pub proof fn Grouping.lists(self, node: Int) {
  require @is_complete(), 0 <= node < @group_of.size
  claim any each in @nodes_in(@group_of[node]) { each == node }

  if @members.entries.find_where(each => each == node) is some(at) {
    is_in_a_row(@members, at, @members.count())
  }
}

proof fn is_in_a_row(members: Rows<u32>, at: Int, end: Int) {
  require 0 <= end <= members.count(), 0 <= at < members.starts[end]
  claim any group in 0..end {
    any node in members.row(group) { node == members.entries[at] }
  }

  if at < members.starts[end - 1] { is_in_a_row(members, at, end - 1) }
}

// Adding up group by group gives the same total as adding up node by node.
pub proof fn Grouping.keeps_totals(self, amount: fn(Int) -> Int) {
  require @is_complete()
  claim range_list(0, @members.count()).sum(group => @nodes_in(group).sum(node => amount(node)))
    == range_list(0, @group_of.size).sum(amount)

  sum_by_rows(@members, @members.count(), amount)
  sum_by_counts(@members.entries, @group_of.size, amount)
  prove every node in 0..@group_of.size { @members.entries.count(each => each == node) == 1 }
}

proof fn sum_by_rows(members: Rows<u32>, end: Int, amount: fn(Int) -> Int) {
  require 0 <= end <= members.count()
  claim range_list(0, end).sum(group => if 0 <= group < members.count() {
    members.row(group).sum(node => amount(node))
  } else {
    0
  }) == members.entries[..members.starts[end]].sum(node => amount(node))

  if end > 0 { sum_by_rows(members, end - 1, amount) }
}

proof fn sum_by_counts(nodes: [u32], node_count: Int, amount: fn(Int) -> Int) {
  require node_count >= 0, every node in 0..node_count { nodes.count(each => each == node) == 1 }
  claim nodes.sum(node => if node < node_count { amount(node) } else { 0 })
    == range_list(0, node_count).sum(amount)

  if node_count > 0 {
    sum_by_counts(nodes, node_count - 1, amount)
    sum_of_one(nodes, node_count - 1, amount)
  }
}

proof fn sum_of_one(nodes: [u32], last: Int, amount: fn(Int) -> Int) {
  claim nodes.sum(node => if node < last + 1 { amount(node) } else { 0 })
    == nodes.sum(node => if node < last { amount(node) } else { 0 })
      + nodes.count(each => each == last) * amount(last)

  if nodes.size > 0 { sum_of_one(nodes[..nodes.size - 1], last, amount) }
}
