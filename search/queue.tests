type Node = u32 where it < 12
type Step = put(Node, u8) | pop

test "a queue agrees with a plain list of scores" (steps: List<Step>) {
  var queue = Queue.new(12), scores = List<u8?>.filled(12, none)
  for step in steps + List.filled(13, Step.pop) {
    match step {
      :put(node, score) => {
        queue.put(node, F64(score))
        scores[node] = score
      }
      :pop => {
        highest = scores.filter_map(score => score).max()
        expect queue.has_better_than(9.0) == (highest is some(score) and score > 9)
        popped = queue.pop()
        expect (popped is none) == (highest is none)
        if popped is some(node) { expect scores[node].take() == highest }
      }
    }
  }
}

test "a cleared queue can be used again" {
  var queue = Queue.new(2)
  queue.put(0, 5.0)
  queue.put(1, 4.0)
  queue.clear()
  queue.put(1, 3.0)
  expect queue.pop() == 1
  expect queue.pop() is none
}
