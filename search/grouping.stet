// Puts each node of a level into one group.

part proofs/grouping

import ./rows { Rows }

// In place of a node's, a group's or a zone's number.
pub const nobody = u32.max_value()

pub type Grouping { pub readonly group_of: List<u32>, pub readonly members: Rows<u32> }
  claim @group_of.size < 1 << 32 and @members.is_closed()
  claim @members.count() <= @members.entries.size == @group_of.count(group => group != nobody)
  claim every node in @members.entries { node < @group_of.size }
  // A node is listed once if it has a group, and in that group's row.
  claim every node, group in @group_of {
    (group == nobody or group < @members.count())
      and @members.entries.count(each => each == node) == Int(group != nobody)
  }
  claim every group in 0..@members.count() {
    @members.row(group).size > 0
      and every node in @members.row(group) { node < @group_of.size and @group_of[node] == group }
  }

pub spec fn Grouping.is_complete(self) -> Bool {
  every group in @group_of { group != nobody }
}

pub spec fn Grouping.nodes_in(self, group: Int) -> [u32] {
  if 0 <= group < @members.count() { @members.row(group) } else { [] }
}

pub fn Grouping.new(node_count: Size) -> Grouping {
  proved require node_count < 1 << 32
  claim result.group_of.size == node_count and every group in result.group_of { group == nobody }

  Grouping { group_of: List.filled(node_count, nobody), members: Rows() }
}

pub fn Grouping.first_in(self, group: Int) -> u32 {
  proved require 0 <= group < @members.count()
  claim result == @nodes_in(group)[0] and result < @group_of.size

  @members.row(group)[0]
}

pub fn Grouping.add(edit self, nodes: [u32]) {
  spec before = old @group_of
  spec group = (old @members).count()

  proved require nodes.size > 0 and nodes.all_distinct(node => node)
  proved require every node in nodes { node < @group_of.size and @group_of[node] == nobody }
  claim @group_of.size == before.size and group < nobody
  claim every node, its_group in @group_of {
    its_group == if nodes.any(each => each == node) { group } else { before[node] }
  }

  for at, node in nodes {
    invariant @group_of.count(each => each != nobody) == before.count(each => each != nobody) + at
    invariant every each, its_group in @group_of {
      its_group == (if nodes[..at].any(done => done == each) { group } else { before[each] })
        and nodes[..at].count(done => done == each) == Int(nodes[..at].any(done => done == each))
    }

    @group_of[node] = u32(@members.count())
  }

  @members.add_row(nodes)
}
