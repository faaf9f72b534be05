// Cases of wide bikes. wide_racks.tests draws many more at random.
import ./helpers { Reading, a1_from_day_1, day, scan_of, sealed, usual_rules, wide_scan }
import ./scenes { listed, on_day_30 }
import ./timeline { State }

// ## Which spaces are one bike now

test "a bike that trips its neighbors is listed once" {
  pair: List<Reading> = [("A1", day, :occupied), ("A2", day + 30s, :occupied)]
  expect listed(pair, []) == "A1+A2 ? unscanned"
  expect listed(pair, [scan_of("w", each("A1", "A2"), 2 * day)]) == "A1+A2 w overdue"
  expect listed(pair + [("A3", day, :occupied)], [scan_of("w", "A2", 2 * day)])
    == "A1+A2+A3 w overdue"
}

test "sensors that tripped apart, or in different racks, are two bikes" {
  expect listed(
    [("A1", day, :occupied), ("A2", day + 31s, :occupied)],
    [scan_of("x", "A1", 2 * day)],
  ) == "A1 x overdue, A2 ? unscanned"
  expect listed([("A4", day, :occupied), ("A5", day, :occupied)], [scan_of("x", "A4", 2 * day)])
    == "A4 x overdue, A5 ? unscanned"
}

test "a sensor may flicker for a while as a wide bike is pushed in" {
  expect listed(
    [
      ("A1", day, :occupied),
      ("A1", day + 1s, :empty),
      ("A1", day + 100s, :occupied),
      ("A2", day + 100s, :occupied),
    ],
    [scan_of("w", "A1", 2 * day)],
  ) == "A1+A2 w overdue"
}

test "an attendant can show that a bike is wide, by a mark or by scanning it in both spaces" {
  apart: List<Reading> = [("A1", day, :occupied), ("A2", day + 1h, :occupied)]
  expect listed(apart, [wide_scan("w", each("A1", "A2"), 2 * day)]) == "A1+A2 w overdue"
  expect listed(apart, [scan_of("w", "A1", 2 * day), scan_of("w", "A2", 2 * day + 9s)])
    == "A1+A2 w overdue"
}

test "scans in two spaces more than a flicker apart are a move, and not a wide bike" {
  apart: List<Reading> = [("A1", day, :occupied), ("A2", day + 1h, :occupied)]
  scanned = [scan_of("x", "A1", 2 * day), scan_of("x", "A2", 2 * day + 3m)]
  expect listed(apart, scanned) == "A1 ? unscanned, A1 stuck, A2 x stuck_sensor, A2 stuck"

  noticed = apart + [("A2", 2 * day + 1m, :empty), ("A2", 2 * day + 70s, :occupied)]
  expect listed(noticed, scanned) == "A1 ? unscanned, A1 stuck, A2 x overdue"
}

test "a wide bike doesn't take in a space that filled after it was last scanned" {
  expect listed(
    [("A1", day, :occupied), ("A2", 3 * day, :occupied)],
    [wide_scan("w", "A1", 2 * day)],
  ) == "A1 w overdue, A2 ? unscanned"
}

test "a marked wide bike is listed once, even if its own sensor has been out since it came" {
  (own, beside) = each(("A1", "A2"), ("A2", "A1"))
  expect listed([(own, day, :offline), (beside, day, :occupied)], [wide_scan("w", own, 2 * day)])
    == "A1+A2 w outage, {own} offline"
}

test "a space whose sensor has noticed nothing isn't joined to the bike beside it" {
  readings: List<Reading> = [("A1", day, :occupied), ("A2", day, :offline)]
  expect listed(readings, [wide_scan("w", "A1", 2 * day)]) == "A1 w overdue, A2 offline"
  expect listed(readings, [
    wide_scan("w", "A2", 2 * day),
    scan_of("w", "street", 3 * day),
    scan_of("x", "A1", 4 * day),
  ]) == "A1 x overdue, A2 offline"
}

test "no bike is wider than three spaces" {
  all_four = ["A1", "A2", "A3", "A4"].map(name => (name, day, State.occupied))
  expect listed(all_four, [scan_of("w", "A2", 2 * day)]) == "A1+A2+A3 w overdue, A4 ? unscanned"
  expect listed(all_four, [scan_of("w", "A3", 2 * day), scan_of("x", "A4", 2 * day)])
    == "A1+A2+A3 w wide_neighbor, A4 x wide_neighbor"
}

test "unscanned spaces before a wide bike don't cut it off from the space after it" {
  expect listed(
    [
      ("A1", day, :occupied),
      ("A2", day, :occupied),
      ("A3", 2 * day, :occupied),
      ("A4", 2 * day, :occupied),
    ],
    [wide_scan("w", "A3", 3 * day)],
  ) == "A1+A2 ? unscanned, A3+A4 w overdue"
}

// ## Which spaces a bike was covering at a scan

test "a scan in a wide bike's other space isn't a sighting elsewhere" {
  expect listed(
    [("A1", day, :occupied), ("A2", day, :occupied)],
    [scan_of("w", "A1", 2 * day), scan_of("w", "A2", 20 * day), scan_of("w", "A1", 29 * day)],
  ) == "A1+A2 w overdue"
}

test "a wide bike's earlier visit to the space beside it is a sighting elsewhere" {
  expect listed(
    [
      ("A1", day, :occupied),
      ("A2", day, :occupied),
      ("A1", 20 * day, :empty),
      ("A1", 21 * day, :occupied),
    ],
    [wide_scan("w", "A1", 2 * day), wide_scan("w", "A2", 22 * day)],
  ) == "A1+A2 w scanned_late"
}

// Returns the longest stay of "w" in days, or 0 if it has no row. It's in A1 from day 1, and is
// scanned there on day 29.
fn longest_in_a1(changes: [Reading], scanned: [Scan]) -> Int {
  in_a1: List<Reading> = [("A1", day, :occupied)]
  for finding in on_day_30(in_a1 + changes, scanned + [scan_of("w", "A1", 29 * day)]) {
    if finding is :bike(bike) and bike.sticker == "w" {
      return (bike.stay.longest else forever) / day
    }
  }

  0
}

test "only its own mark, made while both were occupied, shows that a bike covered the next space" {
  (mark, expected) = each(
    (wide_scan("w", "A1", 7 * day), 29),
    (wide_scan("w", "A1", 12 * day), 29),
    (wide_scan("w", "A1", 4 * day), 20),
    (wide_scan("w", "A1", 22 * day), 20),
    (wide_scan("x", "A2", each(7, 12) * day), 20),
  )
  expect longest_in_a1(
    [("A2", 5 * day, :occupied), ("A2", 20 * day, :empty)],
    [mark, scan_of("w", "A2", 10 * day)],
  ) == expected
}

test "spaces weren't one bike while another bike stood in the first of them, or between them" {
  readings: List<Reading> = [
    ("A2", day, :occupied),
    ("A3", day, :occupied),
    ("A3", 20 * day, :empty),
  ]
  (name, since_x) = each(("A1", 25), ("A2", 29))
  scanned = [scan_of("x", name, 5 * day), scan_of("w", "A3", 10 * day)]
  expect longest_in_a1(readings, scanned) == 20
  expect longest_in_a1(readings, scanned + [scan_of("x", "street", 11 * day)]) == 20
  expect longest_in_a1(readings, scanned + [scan_of("x", "street", 9 * day)]) == since_x
  expect longest_in_a1(readings, scanned + [scan_of("w", name, 10 * day + 9s)]) == since_x
}

test "a bike wasn't covering a space that's too far along, or beyond an empty one" {
  (tripped, name) = each((["A2", "A3", "A4"][..], "A4"), (["A3"][..], "A3"))
  readings = tripped.map(other => (other, day, State.occupied))
  expect longest_in_a1(readings, [wide_scan("w", name, 10 * day)]) == 20
}

test "a scan in a space that a wide bike was covering doesn't end the wearing of its seal" {
  readings = a1_from_day_1 + [("A2", day, State.occupied), ("A2", 20 * day, State.empty)]
  findings = on_day_30(readings, [
    sealed(scan_of("w", "A1", 2 * day), "S1"),
    scan_of("w", "A2", 19 * day),
    scan_of("w", "A1", 25 * day),
  ])
  expect findings[0] is :bike(bike) and bike.stay.verdict(usual_rules.limit) == :check
}

// ## Neighbors that may have held a sensor on

test "of two bikes whose sensors tripped together, either may be hiding the other's trips" {
  expect listed(
    [("A1", day, :occupied), ("A2", day, :occupied)],
    [scan_of("w", "A1", 2 * day), scan_of("x", "A2", 3 * day)],
  ) == "A1 w wide_neighbor, A2 x wide_neighbor"
}

test "a wide bike is proved once the bike that squeezed in beside it is seen elsewhere" {
  expect listed(
    [("A1", day, :occupied), ("A2", day, :occupied)],
    [scan_of("x", "A2", 3 * day), scan_of("x", "street", 4 * day), scan_of("w", "A1", 5 * day)],
  ) == "A1+A2 w overdue, A2 stuck"
}

test "a commuter stays doubtful for a whole limit after the wide neighbor leaves" {
  (left_on, expected) = each((29, "A2 x wide_neighbor"), (10, "A2 x overdue"))
  expect listed(
    [("A1", day, :occupied), ("A2", day, :occupied), ("A1", left_on * day, :empty)],
    [scan_of("w", "A1", 2 * day), scan_of("x", "A2", 3 * day), scan_of("x", "A2", 11 * day)],
  ) == expected
}

test "a bike that's marked wide casts doubt on a neighbor that came first" {
  expect listed(
    [("A2", day, :occupied), ("A1", day + 2h, :occupied)],
    [wide_scan("w", "A1", 2 * day), scan_of("x", "A2", 2 * day)],
  ) == "A1 w overdue, A2 x wide_neighbor"
}

test "a bike that was marked wide on an earlier visit still casts doubt on its neighbor" {
  (earlier, expected) = each(
    (wide_scan("w", "street", 1h), "A1 w overdue, A2 x wide_neighbor"),
    (scan_of("w", "street", 1h), "A1 w overdue, A2 x overdue"),
  )
  expect listed(
    [("A2", day, :occupied), ("A1", day + 2h, :occupied)],
    [earlier, scan_of("w", "A1", 2 * day), scan_of("x", "A2", 2 * day)],
  ) == expected
}

test "a bike that was scanned in both spaces casts doubt on one that squeezes in later" {
  expect listed(
    [
      ("A1", day, :occupied),
      ("A2", day + 1h, :occupied),
      ("A2", 3 * day, :empty),
      ("A2", 3 * day + 9s, :occupied),
    ],
    [scan_of("w", "A1", 2 * day), scan_of("w", "A2", 2 * day + 9s), scan_of("x", "A2", 4 * day)],
  ) == "A1+A2 x wide_neighbor"
}

test "a wide bike may have come during an outage, or before the records begin" {
  scanned = [scan_of("w", "A1", 6 * day), scan_of("x", "A2", 6 * day)]
  expected = "A1 w wide_neighbor, A2 x wide_neighbor"
  expect listed([("A1", 0s, :occupied), ("A2", 0s, :offline), ("A2", day, :occupied)], scanned)
    == expected
  expect listed(
    [
      ("A1", day, :occupied),
      ("A1", 3 * day, :offline),
      ("A2", 4 * day, :occupied),
      ("A1", 5 * day, :occupied),
    ],
    scanned,
  ) == expected
}

test "a flicker as a commuter parks next door doesn't save a wreck, though an outage does" {
  (state, length, expected) = each(
    (State.empty, 2m, "A1 w overdue"),
    (State.offline, 2m, "A1 w overdue"),
    (State.offline, 2m + 1s, "A1 w wide_neighbor"),
  )
  expect listed(
    [
      ("A1", day, :occupied),
      ("A1", 25 * day, state),
      ("A1", 25 * day + length, :occupied),
      ("A2", 25 * day + 5s, :occupied),
      ("A2", 25 * day + 9h, :empty),
    ],
    [scan_of("w", "A1", 2 * day), scan_of("x", "A2", 25 * day + 3h)],
  ) == expected
}

test "a wide neighbor counts even if the clocks put its scan just outside its stay" {
  offset = each(2 * day - 1m, 25 * day + 1m)
  expect listed(
    [("A2", day, :occupied), ("A1", 2 * day, :occupied), ("A1", 25 * day, :empty)],
    [scan_of("x", "A2", day + 1h), wide_scan("w", "A1", offset)],
  ) == "A2 x wide_neighbor"
}

test "a wide neighbor hasn't left just because it's scanned in its other space" {
  expect listed(
    [("A3", day, :occupied), ("A1", 2 * day, :occupied), ("A2", 2 * day, :occupied)],
    [wide_scan("w", "A2", 3 * day), wide_scan("w", "A1", 4 * day), scan_of("x", "A3", 5 * day)],
  ) == "A1+A2 w overdue, A3 x wide_neighbor"
}

test "a bike over three spaces casts doubt on one end, even if it's scanned at the other" {
  all_three = ["A1", "A2", "A3"].map(name => (name, day, State.occupied))
  scanned = [wide_scan("w", "A1", 3 * day), scan_of("x", "A3", 5 * day)]
  expected = "A1+A2 w wide_neighbor, A3 x wide_neighbor"
  expect listed(all_three, scanned) == expected
  expect listed(all_three, scanned + [wide_scan("w", "A2", 2 * day)]) == expected
}

test "a bike two spaces away casts no doubt unless all three sensors tripped together" {
  scanned = [scan_of("x", "A1", 2 * day), wide_scan("w", "A3", 3 * day)]
  expect listed([("A1", day, :occupied), ("A3", day, :occupied)], scanned)
    == "A1 x overdue, A3 w overdue"
  expect listed([("A1", day, :occupied), ("A2", 1h, :offline), ("A3", 2 * day, :occupied)], scanned)
    == "A1 x overdue, A2 offline, A3 w overdue"
}
