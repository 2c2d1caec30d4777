test "a raid starts only for a piece that one ant can't carry, and only once" {
  var colony = Colony(:strong)
  expect not colony.hear_find(1, 60)
  expect colony.hear_find(2, 61)
  expect not colony.hear_find(2, 61)
  expect colony.raids.keys() == [2]
}

test "a party is large enough to carry its piece, up to the species' limit" {
  var colony = Colony(:strong)
  _ = colony.hear_find(1, 300)
  _ = colony.hear_find(2, 5000)
  expect colony.raids.values().map(raid => raid.party) == [8, 16]
}

test "a raid ends when its piece has been whittled down" {
  var colony = Colony(:quick)
  _ = colony.hear_find(1, 300)
  colony.hear_weight(1, 11)
  expect colony.raids.has(1)
  colony.hear_weight(1, 10)
  expect colony.raids.is_empty()
}
