import ./meters
import ./plumbing
import ./samples {
  building, first_apartment, garden, hour, mains, pump, second_apartment, set_readings,
}

// The meters are read as January ends, and the tanks never are.
fn january() -> Logbook {
  var book = building()
  for pipe in [first_apartment, second_apartment, garden] {
    set_readings(edit book, pipe, [(hour(31 * 24), 30_001)])
  }

  book
}

fn traced(book: Logbook) -> List<Flow> { flows(book, section_windows(book)) }

test "what the apartments drew must have come through the pump and the mains, or from the tanks" {
  expect traced(january())[pump] == Flow { least: 90_000 - 2_500, most: none }
  expect traced(january())[mains] == Flow { least: 90_000 - 2_500 - 20_000, most: none }
}

test "the pump can't have lifted more than the cistern had" {
  var book = january()
  set_readings(edit book, mains, [(hour(31 * 24), 99_999)])
  expect traced(book)[pump] == Flow { least: 87_500, most: 120_000 }
  expect traced(book)[mains] == Flow { least: 99_998, most: 100_000 }

  set_readings(edit book, garden, [])
  expect traced(book)[garden] == Flow { least: 0, most: 120_000 + 2_500 - 60_000 }
}

test "bounds that contradict each other don't cross" {
  var book = january()
  set_readings(edit book, mains, [(hour(31 * 24), 0)])
  expect traced(book)[pump] == Flow { least: 0, most: 20_001 }
}

// Each of a pair could have carried it all, so the bound doubles at every section.
test "a long chain of twin pumps doesn't overflow" {
  var book = january()
  set_readings(edit book, mains, [(hour(31 * 24), 9_000_000)])
  for id in 3..=50 {
    book.plumbing.sections.push(plumbing.Section { id, name: "" })
    twin = plumbing.Pipe {
      id,
      name: "",
      from_section_id: id - 1,
      to_section_id: id,
      to_apartment_id: none,
    }

    book.plumbing.pipes.extend([twin, twin])
    book.histories.extend([meters.history([]), meters.history([])])
  }

  found = traced(book)
  expect found[5].most == 9_022_501 - 90_000 and found[found.size - 1].most is none
}
