import random { Rng }

fn random_vacancy(edit rng: Rng) -> Vacancy {
  room = rng.below(8)
  Vacancy { need: rng.below(room + 1), room, space: room + rng.below(2) * rng.below(8) }
}

test "a rack is found exactly if trying each one finds any" (seed: Int, rack_count: u8) {
  var rng = random.new(seed)
  var plain = List.filled_by(rack_count % 20, _ => random_vacancy(edit rng))
  var tree = Vacancies.new(plain, plain.map(_ => (rng.below(5), 0)))
  for _ in 0..50 {
    size = rng.below(12)
    departure = Departure { size, relief: rng.below(size + 1), loss: rng.below(size + 1) }
    if tree.find(departure) is some(rack) {
      expect departure.helps_at(plain[rack])
      plain[rack] = random_vacancy(edit rng)
      tree.set(rack, plain[rack])
    } else {
      expect not plain.any(vacancy => departure.helps_at(vacancy))
    }
  }
}

test "an item goes where it's needed, before it goes where there's more room" {
  var vacancies = List.filled(5, Vacancy { need: 0, room: 9, space: 9 })
  needy = each(0..5)
  vacancies[needy] = Vacancy { need: 1, room: 1, space: 1 }
  tree = Vacancies.new(vacancies, List.filled(5, (0, 0)))
  expect tree.find(Departure { size: 1, relief: 1, loss: 0 }) == u32(needy)
}

test "racks are in order of their keys, and then of their numbers" {
  keys = [(1, 0), (0, 7), (1, 0), (0, 2), (0, 7)]
  expect Vacancies.new(List.filled(5, no_vacancy), keys).order == [3, 1, 4, 0, 2]
}
