import ./gardens { plain }

fn grown_grove(years: Int) -> Grove {
  var grove = Grove()
  grove.sow(2, plain(:female))
  grove.sow(5, plain(:male))
  for year in 0..years {
    grove.begin_spring(year)
    grove.end_year()
  }

  grove
}

test "a plot holds one palm" {
  var grove = grown_grove(8)
  expect grove.sow(2, plain(:female)) fails GroveRefusal.plot_taken
  expect grove.transplant(2, 5) fails GroveRefusal.plot_taken
  expect grove.plots[2]?.offshoots == 1
  grove.fell(5)
  expect grove.fell(5) fails GroveRefusal.plot_empty
}

test "an offshoot is known from the day that it's planted" {
  var grove = grown_grove(8)
  grove.transplant(2, 0)
  expect grove.plots[0]?.known() == Variety { number: 1, nature: plain(:female) }
  expect grove.transplant(2, 1) fails GroveRefusal.no_offshoot
}

test "a female needs a second share only once she has flowered" {
  expect grown_grove(7).water_need() == 2
  var grove = grown_grove(8)
  expect grove.water_need() == 3
  grove.set_watered(2, false)
  expect grove.water_need() == 1
}

test "a palm falls in its forty-second winter" {
  expect grown_grove(41).palms().map(it => it.0) == [2, 5]
  expect grown_grove(42).palms().is_empty()
}

// A Grove's fields can be set only here, so gardens.tests makes its groves through this.
pub fn grove_of(plots: [Palm?], seedlings_sown: Int) -> Grove {
  Grove { plots: copy plots, seedlings_sown }
}
