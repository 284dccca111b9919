test "a dial moves by its step, stops at its ends and leaves the others alone" {
  var temperament = Temperament { caution: 10, generosity: 50, preferred_charge: 80 }
  temperament.turn(:caution, -9)
  temperament.turn(:generosity, 1)
  temperament.turn(:preferred_charge, 9)
  expect temperament == Temperament { caution: 0, generosity: 60, preferred_charge: 100 }
}

test "each dial reaches both ends of its range" {
  (dial, lowest, highest) =
    each((Dial.caution, 0, 40), (Dial.generosity, 0, 100), (Dial.preferred_charge, 50, 100))
  var temperament = Temperament { caution: 10, generosity: 50, preferred_charge: 80 }
  temperament.turn(dial, -99)
  expect temperament.level(dial) == lowest
  temperament.turn(dial, 99)
  expect temperament.level(dial) == highest
}
