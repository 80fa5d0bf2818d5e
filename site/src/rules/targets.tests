fn hovering(insect: Int, ahead: Centimeters, right: Centimeters) -> Prospect {
  Prospect { insect, seen: Bearing { ahead, right }, meeting: Bearing { ahead, right } }
}

test "a near insect off either wing is passed over for a far one, unless the turn is tight" {
  prospects = [hovering(1, 100, each(-300, 300)), hovering(2, 2000, 0)]
  expect pick(prospects, 500)?.insect == 2
  expect pick(prospects, 100)?.insect == 1
}

test "an insect that's about to drift into the turn is left alone" {
  drifting = Prospect { ..hovering(1, 600, 300), meeting: Bearing { ahead: 300, right: 300 } }
  expect pick([drifting], 500) is none
}

test "an insect ahead is better than a nearer one behind" {
  expect pick([hovering(1, -400, 0), hovering(2, 900, 0)], 500)?.insect == 2
}

expect pick([], 500) is none
