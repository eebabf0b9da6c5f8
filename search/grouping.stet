// Puts each node of a level into one group.

must only panic explicitly

import ./rows { Rows }

// In place of a node's, a group's or a zone's number.
pub const nobody = u32.max_value()

pub type Grouping { pub readonly group_of: List<u32>, pub readonly members: Rows<u32> }
  claim @group_of.size < 1 << 32 and @members.is_closed()
  claim @members.count() <= @members.entries.size == @group_of.count(group => group != nobody)
  claim every node in @members.entries { node < @group_of.size }
  // A node is listed once if it has a group, and in that group's row.
  claim every node, group in @group_of {
    (group == nobody or group < @members.count())
      and @members.entries.count(each => each == node) == Int(group != nobody)
  }
  claim every group in 0..@members.count() {
    @members.row(group).size > 0
      and every node in @members.row(group) { node < @group_of.size and @group_of[node] == group }
  }

pub spec fn Grouping.is_complete(self) -> Bool {
  every group in @group_of { group != nobody }
}

pub spec fn Grouping.nodes_in(self, group: Int) -> [u32] {
  if 0 <= group < @members.count() { @members.row(group) } else { [] }
}

pub fn Grouping.new(node_count: Size) -> Grouping {
  proved require node_count < 1 << 32
  claim result.group_of.size == node_count and every group in result.group_of { group == nobody }

  Grouping { group_of: List.filled(node_count, nobody), members: Rows() }
}

pub fn Grouping.first_in(self, group: Int) -> u32 {
  proved require 0 <= group < @members.count()
  claim result == @nodes_in(group)[0] and result < @group_of.size

  @members.row(group)[0]
}

pub fn Grouping.add(edit self, nodes: [u32]) {
  spec before = old @group_of
  spec group = (old @members).count()

  proved require nodes.size > 0 and nodes.all_distinct(node => node)
  proved require every node in nodes { node < @group_of.size and @group_of[node] == nobody }
  claim @group_of.size == before.size and group < nobody
  claim every node, its_group in @group_of {
    its_group == if nodes.any(each => each == node) { group } else { before[node] }
  }

  for at, node in nodes {
    invariant @group_of.count(each => each != nobody) == before.count(each => each != nobody) + at
    invariant every each, its_group in @group_of {
      its_group == (if nodes[..at].any(done => done == each) { group } else { before[each] })
        and nodes[..at].count(done => done == each) == Int(nodes[..at].any(done => done == each))
    }

    @group_of[node] = u32(@members.count())
  }

  @members.add_row(nodes)
}

pub proof fn Grouping.lists(self, node: Int) {
  require @is_complete(), 0 <= node < @group_of.size
  claim any each in @nodes_in(@group_of[node]) { each == node }

  if @members.entries.find_where(each => each == node) is some(at) {
    is_in_a_row(@members, at, @members.count())
  }
}

proof fn is_in_a_row(members: Rows<u32>, at: Int, end: Int) {
  require 0 <= end <= members.count(), 0 <= at < members.starts[end]
  claim any group in 0..end {
    any node in members.row(group) { node == members.entries[at] }
  }

  if at < members.starts[end - 1] { is_in_a_row(members, at, end - 1) }
}

// Adding up group by group gives the same total as adding up node by node.
pub proof fn Grouping.keeps_totals(self, amount: fn(Int) -> Int) {
  require @is_complete()
  claim range_list(0, @members.count()).sum(group => @nodes_in(group).sum(node => amount(node)))
    == range_list(0, @group_of.size).sum(amount)

  sum_by_rows(@members, @members.count(), amount)
  sum_by_counts(@members.entries, @group_of.size, amount)
  prove every node in 0..@group_of.size { @members.entries.count(each => each == node) == 1 }
}

proof fn sum_by_rows(members: Rows<u32>, end: Int, amount: fn(Int) -> Int) {
  require 0 <= end <= members.count()
  claim range_list(0, end).sum(group => if 0 <= group < members.count() {
    members.row(group).sum(node => amount(node))
  } else {
    0
  }) == members.entries[..members.starts[end]].sum(node => amount(node))

  if end > 0 { sum_by_rows(members, end - 1, amount) }
}

proof fn sum_by_counts(nodes: [u32], node_count: Int, amount: fn(Int) -> Int) {
  require node_count >= 0, every node in 0..node_count { nodes.count(each => each == node) == 1 }
  claim nodes.sum(node => if node < node_count { amount(node) } else { 0 })
    == range_list(0, node_count).sum(amount)

  if node_count > 0 {
    sum_by_counts(nodes, node_count - 1, amount)
    sum_of_one(nodes, node_count - 1, amount)
  }
}

proof fn sum_of_one(nodes: [u32], last: Int, amount: fn(Int) -> Int) {
  claim nodes.sum(node => if node < last + 1 { amount(node) } else { 0 })
    == nodes.sum(node => if node < last { amount(node) } else { 0 })
      + nodes.count(each => each == last) * amount(last)

  if nodes.size > 0 { sum_of_one(nodes[..nodes.size - 1], last, amount) }
}
