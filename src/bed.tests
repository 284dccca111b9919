fn Bed.losses_in(edit self, minutes: Size) -> List<Loss> {
  var losses = List<Loss>()
  for _ in 0..minutes {
    if @grow() is some(loss) { losses.push(loss) }
  }

  losses
}

test "a new bed asks for water and nothing else" {
  expect Chore.all.filter(chore => Bed { crop: :melon }.needs(chore)) == [:water]
}

test "a bed that's looked after gives a harvest each growing time" {
  crop = each(Crop.all)
  var bed = Bed { crop }, coins = 0
  for _ in 0..3 * crop.growing_minutes {
    expect bed.grow() is none
    for chore in Chore.all {
      if bed.needs(chore) { coins += bed.tend(chore) }
    }
  }

  expect coins == 3 * crop.worth
}

test "a dry bed stops growing, and withers just once" {
  var bed = Bed { crop: :tomato }
  expect bed.losses_in(300) == [] and bed.growth == 90
  expect bed.losses_in(2_000) == [:withered] and bed.growth == 0
}

test "a crop withers after four hours dry, and water starts that count again" {
  var bed = Bed { crop: :tomato, growth: 1, water_left: 0 }
  expect bed.losses_in(239) == []
  _ = bed.tend(:water)
  expect bed.losses_in(bed.water_left + 239) == []
  expect bed.grow() == :withered
}

test "weeds stop a bed from growing until they're pulled" {
  var bed = Bed { crop: :tomato, unweeded_for: 780 }
  expect bed.losses_in(10) == [] and bed.growth == 0
  _ = bed.tend(:weed)
  expect bed.losses_in(10) == [] and bed.growth == 10
}

test "a ripe crop rots after four hours, and then earns nothing" {
  var bed = Bed { crop: :lettuce, growth: 480 }
  expect bed.losses_in(239) == []
  expect bed.grow() == :rotted and bed.tend(:harvest) == 0
}

test "watering leaves mud for two hours" {
  var bed = Bed { crop: :lettuce }
  _ = bed.tend(:water)
  expect bed.losses_in(119) == [] and bed.is_muddy()
  expect bed.grow() is none and not bed.is_muddy()
}
