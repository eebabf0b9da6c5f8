test "a node waits if another may score more, and moves only once" {
  var agenda = Agenda.new([false, false, true])
  agenda.suggest(0, 9.0)
  agenda.suggest(1, 5.0)
  agenda.suggest(2, 99.0)

  expect agenda.next_node() == 0
  expect not agenda.accept(0, 4.0)
  expect agenda.next_node() == 1
  expect agenda.accept(1, 5.0)

  agenda.suggest(1, 99.0)
  expect agenda.next_node() == 0
  expect agenda.accept(0, 4.0)
  expect agenda.next_node() is none
}

test "a node's last look is accepted, whatever else is waiting" {
  var agenda = Agenda.new([false, false])
  agenda.suggest(1, 5.0)
  for look in 1..=max_looks {
    agenda.suggest(0, 9.0)
    expect agenda.next_node() == 0
    expect agenda.accept(0, 1.0) == (look == max_looks)
  }
}
