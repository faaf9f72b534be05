// Whole lists on day 60, for bikes that wear a seal or should be given one.
import server/scenarios { Peers }
import ../helpers { Reading, a1_and_a2_from_day_1, a1_from_day_1, day, interrupted_once }
import ../main {
  Servers, a1_is_stuck, day_60, expect_rows, marked, printed_list, rows_of, scan_item, with_rack,
}
import ../timeline { State }

with scenarios
with Peers = Servers()

// ## Wearing a seal

// "x" is sealed on day 10, and the seal is looked at again on day 52 or isn't.
fn sealed_on_day_10(is_seen_again: Bool) -> List<Text> {
  last = if is_seen_again {
    scan_item("x", "A1", 52 * day, `"seal": "S1"`)
  } else {
    scan_item("x", "A1", 52 * day)
  }

  [scan_item("x", "A1", 2 * day), scan_item("x", "A1", 10 * day, `"seal": "S1"`), last]
}

test "a bike that has worn its seal for longer than the limit is to be checked" {
  with_rack(interrupted_once(:offline, 50 * day, 5m), sealed_on_day_10(false), 0s, () => {
    list = printed_list("--at {day_60}")
    expect rows_of(list) == ["A1 CHECK x 8d 0h to 59d 0h tag it if seal S1 is intact"]
    expect list.ends_with("\n0 overdue, 0 doubtful, 0 suspect sensors, 1 to check\n")
  })
}

test "a bike on a stuck sensor is to be checked, by its own seal and not by the last bike's" {
  (sealed_on, expected) = each(
    (20, "A1 CHECK x 0d 0h to 58d 0h tag it if seal S1 is intact"),
    (32, "A1 doubtful x 0d 0h to 58d 0h the sensor may be stuck"),
  )
  expect_rows(
    a1_from_day_1,
    [
      scan_item("a", "A1", 2 * day, `"seal": "S1"`),
      scan_item("x", "A1", sealed_on * day, `"seal": "S1"`),
      scan_item("x", "A1", 58 * day, `"seal": "S1"`),
    ],
    [expected, a1_is_stuck],
  )
}

test "a seal vouches for an outage between its scans, and from its first scan in one before" {
  (start, length, stays) =
    each((50 * day, 5m, "58d 0h to 59d 0h"), (9 * day, 2 * day, "50d 0h to 59d 0h"))
  expect_rows(interrupted_once(:offline, start, length), sealed_on_day_10(true), [
    "A1 OVERDUE x {stays} tag it if seal S1 is intact",
  ])
}

test "a seal vouches for a bike once its wide neighbor has left, and till then it's to be checked" {
  scanned = [
    scan_item("w", "A1", 2 * day),
    scan_item("c", "A2", 2 * day),
    scan_item("c", "A2", 10 * day, `"seal": "S2"`),
    scan_item("c", "A2", 45 * day, `"seal": "S2"`),
  ]
  if each(true, false) {
    expect_rows(a1_and_a2_from_day_1 + [("A1", 40 * day, State.empty)], scanned, [
      "A2 OVERDUE c 50d 0h to 59d 0h tag it if seal S2 is intact",
    ])
  } else {
    expect_rows(a1_and_a2_from_day_1, scanned, [
      "A1 doubtful w 0d 0h to 59d 0h a wide neighbor may have held the sensor on",
      "A2 CHECK c 0d 0h to 59d 0h tag it if seal S2 is intact",
    ])
  }
}

test "a real empty period restarts the count and the wearing, whatever the seal says" {
  with_rack(interrupted_once(:empty, 50 * day, 5m), sealed_on_day_10(true), 0s, () => {
    expect rows_of(printed_list("--at {day_60} {each("", "--seal-after 7")}")) == []
  })
}

test "one scan can find a seal broken and put a new one on" {
  renewal = scan_item("x", "A1", 20 * day, `"seal_broken": true, "seal": "S2"`)
  expect_rows(
    interrupted_once(:offline, 15 * day, 1h),
    [scan_item("x", "A1", 2 * day), scan_item("x", "A1", 10 * day, `"seal": "S1"`), renewal],
    ["A1 OVERDUE x 40d 0h to 50d 0h tag it if seal S2 is intact"],
  )
}

// ## Bikes to seal

test "--seal-after lists a bike with no seal that may have stood for longer than that" {
  with_rack(interrupted_once(:empty, 50 * day, 5m), sealed_on_day_10(false), 0s, () => {
    list = printed_list("--at {day_60} --seal-after 7")
    expect rows_of(list) == ["A1 seal x 8d 0h to 10d 0h"]
    expect list.ends_with("\n0 overdue, 0 doubtful, 0 suspect sensors, 1 to seal\n")
    expect rows_of(printed_list("--at {day_60} --seal-after 10")) == []
  })
}

test "a bike to seal was scanned, and has stood for more than the days given and at most the limit" {
  (came, expected) = each(
    (53 * day, ""),
    (53 * day - 1s, "A1 seal x 2d 0h to 7d 1h"),
    (32 * day, "A1 seal x 2d 0h to 28d 0h"),
    (32 * day - 1s, "A1 doubtful x 2d 0h to 28d 1h not scanned here early enough"),
  )
  readings: List<Reading> = [("A1", came, :occupied), ("A3", 40 * day, :occupied)]
  with_rack(readings, [scan_item("x", "A1", 58 * day)], 0s, () => {
    expect rows_of(printed_list("--at {day_60} --seal-after 7")).join("\n") == expected
  })
}

test "a wide bike to seal leaves to a `?` the spaces that were on for longer" {
  (older, came, expected) = each(
    ("A1", 45 * day, "A1+A2 seal w 9d 0h to 10d 0h"),
    (
      "A1",
      day,
      "A1 doubtful ? 0d 0h to 59d 0h no scan says which bike this is; A2 seal w 9d 0h to 10d 0h",
    ),
    (
      "A3",
      day,
      "A2 seal w 9d 0h to 10d 0h; A3 doubtful ? 0d 0h to 59d 0h no scan says which bike this is",
    ),
  )
  readings: List<Reading> = [(older, came, :occupied), ("A2", 50 * day, :occupied)]
  with_rack(readings, [scan_item("w", "A2", 51 * day, marked)], 0s, () => {
    expect rows_of(printed_list("--at {day_60} --seal-after 7")).join("; ") == expected
  })
}

test "the last line counts the bikes to check, and then those to seal" {
  readings = interrupted_once(:offline, 50 * day, 5m) + [("A3", 45 * day, State.occupied)]
  with_rack(readings, sealed_on_day_10(false) + [scan_item("y", "A3", 46 * day)], 0s, () => {
    expect printed_list("--at {day_60} --seal-after 7")
      .ends_with("\n0 overdue, 0 doubtful, 0 suspect sensors, 1 to check, 1 to seal\n")
  })
}
