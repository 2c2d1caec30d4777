test "a raid starts only for a piece that one ant can't carry, and only once" {
  var colony = Colony(:strong)
  expect not colony.hear_find(1, 60)
  expect colony.hear_find(2, 61)
  expect not colony.hear_find(2, 61)
  expect colony.raids.keys() == [2]
}

test "a party is large enough to carry its piece, up to the species' limit" {
  var colony = Colony(:strong)
  _ = colony.hear_find(1, 300)
  _ = colony.hear_find(2, 5000)
  expect colony.raids.values().map(raid => raid.party) == [8, 16]
}

test "a raid ends when its piece has been whittled down" {
  var colony = Colony(:quick)
  _ = colony.hear_find(1, 300)
  colony.hear_weight(1, 11)
  expect colony.raids.has(1)
  colony.hear_weight(1, 10)
  expect colony.raids.is_empty()
}

fn raiding(species: Species) -> Colony {
  var colony = Colony(species)
  _ = colony.hear_find(1, 1000)
  colony
}

test "a colony reinforces against rivals that it can match, and withdraws from more" {
  var colony = raiding(:strong)
  expect colony.hear_setback(1, :rivals(60), 10) == Decision.press_on
  expect colony.raids.get(1)?.party == 18
  expect colony.hear_setback(1, :rivals(61), 10) == Decision.withdraw
  expect colony.hear_setback(1, :rivals(61), 10) is none
}

test "too many setbacks in a row break a colony's nerve, and time restores it" {
  var colony = raiding(:sun)
  for _ in 0..5 {
    expect colony.hear_setback(1, :heat, 50) == Decision.press_on
  }

  for second in 1..=3 { colony.forget(second) }
  expect colony.hear_setback(1, :heat, 50) == Decision.press_on
  expect colony.raids.get(1)?.party == 10
  expect colony.hear_setback(1, :heat, 50) == Decision.withdraw
}

test "a colony that has withdrawn ignores calls to that piece for 25 seconds" {
  var colony = raiding(:quick)
  _ = colony.hear_setback(1, :rivals(99), 0)
  for second in 0..25 {
    expect not colony.hear_find(1, 1000)
    colony.forget(second)
  }

  expect colony.hear_find(1, 1000)
}
