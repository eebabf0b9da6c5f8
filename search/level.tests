import /tests/model { Job }

type Item = Int where 0 <= it < 5

test "a link holds all the traffic between its ends" (traffic: List<(Item, Item, u8)>) {
  edges = traffic.map(((from, to, weight)) => (Int(from), Int(to), Int(weight)))
  links = Job.new(edges, [0, 0, 0, 0, 0], [5]).finest().links
  for a in 0..5 {
    for b in 0..5 {
      total = edges.sum(((from, to, weight)) => if (from, to) == (a, b) or (to, from) == (a, b) {
        weight
      } else {
        0
      })

      found = links.row(a).filter(link => link.to == b)
      if a == b or total == 0 {
        expect found.is_empty()
      } else {
        expect found == [Link { to: u32(b), weight: F32(total) }]
      }
    }
  }
}

test "an item is at home only on the rack that it starts on" {
  items = Job { ..Job.new([], [1], [9, 9, 9]), sizes: [7] }.finest()
  expect (items.size_at_home(0, 0), items.size_at_home(0, 1), items.size_at_home(0, 2)) == (0, 7, 0)
}
