// Which bikes get a row, in what order and with which spaces.
import ./helpers { Reading, a1_from_day_1, day, scan_of, sealed, wide_scan }
import ./scenes { listed, on_day_30 }
import ./timeline { State }

test "an empty garage has no findings" { expect listed([], []) == "" }

test "findings are in the layout's order, and leave out bikes within the limit" {
  expect listed(
    [
      ("A3", day, :occupied),
      ("A1", 2 * day, :occupied),
      ("B1", day, :occupied),
      ("A5", 20 * day, :occupied),
    ],
    [scan_of("a", "A3", 2 * day), scan_of("b", "A1", 29 * day), scan_of("c", "A5", 21 * day)],
  ) == "B1 ? unscanned, A1 b scanned_late, A3 a overdue"
}

test "a bike that has left isn't listed, and lends nothing to the next one" {
  scanned = [scan_of("x", "A1", 2 * day)]
  expect listed([("A1", day, :occupied), ("A1", 29 * day, :empty)], scanned) == ""
  expect listed(
    [("A1", day, :occupied), ("A1", 3 * day, :empty), ("A1", 4 * day, :occupied)],
    scanned,
  ) == "A1 ? unscanned"
}

test "a bike that moved is listed once, where it was last scanned" {
  expect listed(
    [
      ("A1", day, :occupied),
      ("A1", 3 * day, :empty),
      ("A1", 3 * day + 9s, :occupied),
      ("B1", 4 * day, :occupied),
    ],
    [scan_of("x", "B1", 5 * day), scan_of("x", "A1", 2 * day)],
  ) == "B1 x overdue, A1 ? unscanned"
}

test "a scan outside the layout is a sighting elsewhere" {
  expect listed(
    [("A1", day, :occupied)],
    [scan_of("x", "A1", 2 * day), scan_of("x", "street", 20 * day), scan_of("x", "A1", 21 * day)],
  ) == "A1 stuck"
}

test "a scan just after the bike left is put down to the clocks" {
  expect listed(
    [("A1", day, :occupied), ("A1", 2 * day, :empty)],
    [scan_of("x", "A1", 2 * day + 1m)],
  ) == ""
}

test "a scan just before the sensor came on is put down to the clocks" {
  expect listed([("A1", day, :occupied)], [scan_of("x", "A1", day - 1m)]) == "A1 ? unscanned"
}

// ## Bikes that no scan names

test "an unscanned bike came after the last scan in its space" {
  (scanned_on, expected) = each((25, ""), (15, "A1 ? unscanned"))
  expect listed(
    [("A1", day, :occupied), ("A1", 26 * day, :empty), ("A1", 26 * day + 9s, :occupied)],
    [scan_of("x", "A1", scanned_on * day), scan_of("x", "street", 27 * day)],
  ) == expected
}

test "a wide bike that came lately doesn't hide an unscanned one that has stood for long" {
  expect listed(
    [("A2", day, :occupied), ("A1", 29 * day, :occupied)],
    [wide_scan("w", "A1", 29 * day + 1h)],
  ) == "A2 ? unscanned"
}

test "a stay with no known start is longer than one that a wrong clock dates to 1970" {
  long_ago = -57 * 365 * day
  findings = on_day_30(
    [
      ("A1", long_ago - day, :empty),
      ("A1", long_ago, :occupied),
      ("A2", long_ago, :occupied),
      ("A1", 0s, :occupied),
      ("A2", 0s, :occupied),
    ],
    [],
  )
  expect findings is [:bike(bike)] and bike.spaces == ["A1", "A2"] and bike.stay.longest is none
}

// ## A wide bike's longest stay

test "a wide bike's other space lends it a longest stay up to a break, but no seal" {
  (last, longest) = each(
    (sealed(wide_scan("w", "A2", 26 * day), "S1"), 29 * day),
    (sealed(wide_scan("w", "A2", 26 * day), "S2"), 25 * day),
  )
  readings = a1_from_day_1 + [("A2", 20 * day, State.occupied)]
  findings = on_day_30(readings, [sealed(scan_of("w", "A1", 5 * day), "S1"), last])
  expect findings.first() is some(:bike(bike))
    and bike.stay.longest == longest
    and bike.stay.shortest == 4 * day
    and bike.stay.seal?.worn_for == 4 * day
}

// ## Speed

// Returns the changes of a sensor that has had a brief blip every 150 seconds for most of a year.
fn chatter(name: Str, usual: State, blip: State) -> List<Reading> {
  var changes = List<Reading>()
  for number in 0..190_000 {
    start = 150s * number - 300 * day + 1h + 1s
    changes.extend([(name, start, blip), (name, start + 3s, usual)])
  }

  changes + [(name, 0s, usual)]
}

const old_wreck: List<Reading> = [("A1", -300 * day, :occupied), ("A1", 0s, :occupied)]

// These run into a test's limit on steps if the work grows with the square of the blips.
test "a sensor that blips all the time beside a wreck doesn't hold up the list" {
  expect listed(old_wreck + chatter("A2", :empty, :occupied), [scan_of("x", "A1", day)])
    .starts_with("A1 x overdue, A2 flickered")
}

test "no kind of chatter holds up the list, under a wreck or within two spaces of it" {
  (name, usual, blip, spaces) = each(
    ("A1", State.occupied, State.empty, "A1"),
    ("A1", State.occupied, State.offline, "A1"),
    ("A2", State.empty, State.offline, "A1"),
    ("A2", State.occupied, State.offline, "A1+A2"),  // Both came on before the records begin.
    ("A3", State.empty, State.occupied, "A1"),
  )
  rounds = List.filled_by(30, number => scan_of("x", "A1", number * day + 12h))
  expect listed(old_wreck + chatter(name, usual, blip), rounds)
    == "{spaces} x overdue, {name} flickered 520 times"
}
