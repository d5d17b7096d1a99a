test "pairs are listed once, in the order in which they open" {
  var strand = Strand.new("GGAACC")
  strand.add(Pair { left: 1, right: 4 })
  strand.add(Pair { left: 0, right: 5 })
  strand.add(Pair { left: 1, right: 4 })
  expect strand.pairs() == [Pair { left: 0, right: 5 }, Pair { left: 1, right: 4 }]
}

test "a second partner is refused, at either end" {
  var strand = Strand.new("GGAACC")
  strand.add(Pair { left: 1, right: 4 })
  expect strand.add(Pair { left: 1, right: 5 }) fails AlreadyPaired { position: 1, partner: 4 }
  expect strand.add(Pair { left: 0, right: 1 }) fails AlreadyPaired { position: 1, partner: 4 }
  expect strand.pairs() == [Pair { left: 1, right: 4 }]
}
