import ./clock { minutes_per_day }
import ./floor { Spot }
import ./greenhouse { Greenhouse, battery_price }
import ./testing/dials { Dials, set_dials }
import ./testing/player { Player }
import ./testing/times { run_for }

// Plays six days: it buys up to 28 melon beds as the coins come in, clears the first beds to free
// the robots, and replaces batteries early.
fn rank_from_melons(take greenhouse: Greenhouse) -> Rank {
  first_beds = greenhouse.garden.beds.keys()
  var melons = 0
  for minute in 0..6 * 24 * 60 {
    if melons < 28 and minute % 25 == 0 and greenhouse.garden.coins >= 40 {
      greenhouse.lay(Spot { column: 16 + melons / 7, row: melons % 7 }, :melon)
      melons += 1
      if melons == 16 {
        for spot in first_beds { greenhouse.dig_up(spot) }
      }
    }

    for id in 0..3 {
      is_worn = greenhouse.crew.robots[id].battery.health() < 92
      if is_worn and greenhouse.garden.coins >= battery_price { greenhouse.buy_battery(id) }
    }

    greenhouse.tick()
  }

  earned(greenhouse.journal.best_day)
}

test "a rank is earned at exactly its coins" {
  expect earned(124) == :window_box and next(124) == :kitchen_garden
  expect earned(125) == :kitchen_garden and next(125) == :allotment
  expect earned(9_999) == :crystal_palace and next(9_999) is none
}

test "the top rank can be won, by a garden that falls short if the dials are left alone" {
  var greenhouse = Greenhouse.new()
  expect rank_from_melons(greenhouse) == :market_garden

  set_dials(edit greenhouse, Dials { caution: 10, preferred_charge: 90 })
  expect rank_from_melons(greenhouse) == :crystal_palace
}

test "a rank stays after the earnings that won it have dropped out" {
  var player = Player.new()
  edit greenhouse = player.app.greenhouse
  for bed in 0..14 {
    greenhouse.lay(Spot { column: 1 + bed / 7, row: bed % 7 }, :lettuce)
  }

  run_for(edit greenhouse, 2 * minutes_per_day)
  won = earned(greenhouse.journal.best_day)
  expect won != :window_box

  for spot in greenhouse.garden.beds.keys() { greenhouse.dig_up(spot) }
  run_for(edit greenhouse, minutes_per_day)
  screen = player.screen()
  expect screen.contains("Last 24 h: 0 coins") and screen.contains(won.title)
}
