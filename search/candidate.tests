test "fitting the racks outranks filling them, then traffic, and then the budget" {
  plain = Candidate { racks: [], excess: 1, shortfall: 1, crossing: 5, unspent: 5 }
  winner = each(
    Candidate { ..plain, excess: 0, shortfall: 99, crossing: 99, unspent: 0 },
    Candidate { ..plain, shortfall: 0, crossing: 99, unspent: 0 },
    Candidate { ..plain, crossing: 4, unspent: 0 },
    Candidate { ..plain, unspent: 6 },
  )

  expect better(plain, winner) == winner and better(winner, plain) == winner
}
