import ./samples { building, cistern, day, hour, level, mains, pump, roof, set_readings, truck }

test "a pipe between two of a zone's sections is neither an inlet nor an outlet" {
  expect Zone(building(), [cistern]).outlets == [pump] and Zone(building(), [roof]).inlets == [pump]
  both = Zone(building(), [cistern, roof])
  expect both.inlets == [mains] and both.outlets.size == 3 and not both.outlets.has(pump)
}

fn Edge.stored(self) -> Range {
  Range { least: @tanks.sum(tank => tank.liters.least), most: @tanks.sum(tank => tank.liters.most) }
}

test "two tanks' levels count together only if they were read at the same instant" {
  var book = building()
  book.levels = [
    level(cistern, hour(8), 19_900),
    level(roof, hour(8), 20),
    level(cistern, day(1), 5_000),
    level(roof, day(1), 1_000),
  ]

  zone = Zone(book, [cistern, roof])
  expect zone.level_edges()[0].stored() == Range { least: 19_700, most: 20_070 }
  expect zone.level_edges()[1].stored() == Range { least: 4_800, most: 7_700 }
  expect zone.edge_at(hour(9).earliest).stored() == Range { least: 0, most: 22_500 }
}

test "a cistern's balance counts the mains, the trucks, the pump and its levels" {
  var book = building()
  set_readings(edit book, mains, [(hour(100), 3_000)])
  set_readings(edit book, pump, [(hour(100), 6_000)])
  book.levels = [level(cistern, hour(0), 5_000), level(cistern, hour(100), 11_000)]
  book.deliveries = [truck(day(1), 10_000)]

  zone = Zone(book, [cistern])
  expect zone.balance(book, zone.level_edges()[0], zone.level_edges()[1]) == Balance {
    water_in: Flow { least: 12_999, most: 13_001 },
    water_out: Flow { least: 5_999, most: 6_001 },
    stored_change: Range { least: 5_600, most: 6_400 },
  }
}
