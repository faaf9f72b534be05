// What keeps a scan from starting a bike's count, and which of that a seal lifts.
import ./helpers { Reading, a1_from_day_1, day, scan_of, sealed, wide_scan }
import ./scans { Scan }
import ./scenes { listed, on_day_30 }
import ./timeline { State }

// ## A bike that may have moved over

test "a wide bike that moves into its neighbor's space counts from its first scan there" {
  expect listed(
    [
      ("A1", day, :occupied),
      ("A2", day + 1h, :occupied),
      ("A1", 20 * day, :empty),
      ("A1", 20 * day + 9s, :occupied),
    ],
    [scan_of("x", "A1", 2 * day), wide_scan("w", "A2", 3 * day), wide_scan("w", "A1", 21 * day)],
  ) == "A1+A2 w scanned_late"
}

test "a wide bike may have moved over from a stuck sensor" {
  expect listed(
    [("A1", day, :occupied), ("A2", day, :occupied)],
    [
      scan_of("x", "A1", 2 * day),
      scan_of("x", "street", 3 * day),
      wide_scan("w", "A1", 4 * day),
      wide_scan("w", "A2", 29 * day),
    ],
  ) == "A1+A2 w scanned_late, A1 stuck"
}

test "a wide bike may have moved over from a space where another was scanned since" {
  expect listed(
    [
      ("A2", day, :occupied),
      ("A1", 2 * day, :occupied),
      ("A1", 20 * day, :empty),
      ("A1", 20 * day + 9s, :occupied),
      ("A1", 22 * day, :empty),
      ("A1", 22 * day + 9s, :occupied),
    ],
    [
      wide_scan("w", "A1", 3 * day),
      scan_of("x", "A1", 21 * day),
      scan_of("x", "street", 23 * day),
      wide_scan("w", "A2", 25 * day),
    ],
  ) == "A1+A2 w scanned_late"
}

test "a bike may have moved over from a sensor that missed it" {
  expect listed(
    [("A2", day, :occupied), ("A1", 25 * day, :occupied)],
    [scan_of("x", "A1", 2 * day), scan_of("x", "A2", 29 * day)],
  ) == "A1+A2 x scanned_late, A1 missed a bike"
}

test "a bike may have moved over from a sensor that a wide neighbor held on" {
  expect listed(
    [("A1", day, :occupied), ("A2", day, :occupied), ("A3", 5 * day, :occupied)],
    [scan_of("x", "A2", 2 * day), wide_scan("w", "A3", 6 * day), scan_of("x", "A1", 29 * day)],
  ) == "A1+A2 x scanned_late, A3 w overdue"
}

// ## Seals

// Returns the shortest stay in days of "w", which covers A1 and A2. It's scanned in A2 on the given
// day, and in A1 with its seal on days 10 and 20.
fn sealed_wide_shortest(changes: [Reading], in_a2_on: Int, others: [Scan] = []) -> Int {
  scanned: List<Scan> = [
    scan_of("w", "A2", in_a2_on * day),
    sealed(scan_of("w", "A1", 10 * day), "S1"),
    sealed(scan_of("w", "A1", 20 * day), "S1"),
  ]
  both = a1_from_day_1 + [("A2", day, State.occupied)]
  [:bike(bike), ..] = on_day_30(both + changes, scanned + others) else panic("it has no row")
  bike.stay.shortest / day
}

test "a seal vouches for an outage in a wide bike's other space, unless that lasts beyond it" {
  (start, end, in_a2_on, days) =
    each((15, 16, 2, 28), (9, 11, 2, 20), (9, 16, 12, 20), (19, 21, 12, 10), (22, 23, 12, 10))
  outage: List<Reading> = [("A2", start * day, :offline), ("A2", end * day, :occupied)]
  expect sealed_wide_shortest(outage, in_a2_on) == days
}

test "a seal vouches for a wide neighbor of a wide bike's other space, once that has left" {
  (left_on, days) = each((20, 20), (21, 10))
  neighbor: List<Reading> = [("A3", 5 * day, :occupied), ("A3", left_on * day, :empty)]
  expect sealed_wide_shortest(neighbor, 12, [wide_scan("n", "A3", 6 * day)]) == days
}

test "a seal that's scanned at the list's time doesn't end a doubt that's still there" {
  scanned = [sealed(scan_of("x", "A1", 3 * day), "S1"), sealed(scan_of("x", "A1", 30 * day), "S1")]
  expect listed(a1_from_day_1, [scan_of("y", "A1", 2 * day), scanned[0], scanned[1]])
    == "A1 x stuck_sensor, A1 stuck"
  expect listed(a1_from_day_1 + [("A2", day, State.occupied)], [
    scan_of("w", "A2", 2 * day),
    scanned[0],
    scanned[1],
  ]) == "A1 x wide_neighbor, A2 w wide_neighbor"
}
