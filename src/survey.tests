import ./helpers { at, broken, day, scan_of, sealed, usual_rules }
import ./scenes { Scene }
import ./timeline { State }

// Surveys two aisles on day 30. Every space is empty from day 0 until a reading says otherwise.
fn on_day_30(readings: [(Str, Duration, State)], scanned: [Scan]) -> List<Finding> {
  var scene = Scene.empty([
    Aisle { name: "B", racks: [["B1"]] },
    Aisle { name: "A", racks: [["A1", "A2", "A3", "A4"], ["A5"]] },
  ])
  for (name, offset, state) in readings { scene.read(name, offset, state) }
  scene.scans.extend(scanned)
  scene.findings(usual_rules.limit)
}

fn describe(finding: Finding) -> Text {
  match finding {
    :bike(bike) => {
      verdict = if bike.stay.verdict(usual_rules.limit) == :overdue {
        "overdue"
      } else {
        bike.stay.doubt.name
      }

      "{bike.spaces.join("+")} {bike.sticker else "?"} {verdict}"
    }
    :sensor(space, fault) => match fault {
      :offline(_) => "{space} offline"
      :missed_bike(_) => "{space} missed a bike"
      :stuck => "{space} stuck"
      :flickering(times) => "{space} flickered {times} times"
    }
  }
}

fn listed(changes: [(Str, Duration, State)], scanned: [Scan]) -> Text {
  on_day_30(changes, scanned).map(finding => describe(finding)).join(", ")
}

test "an empty garage has no findings" { expect listed([], []) == "" }

test "findings are in the layout's order, and leave out bikes within the limit" {
  expect listed(
    [
      ("A3", day, :occupied),
      ("A1", 2 * day, :occupied),
      ("B1", day, :occupied),
      ("A5", 20 * day, :occupied),
    ],
    [scan_of("a", "A3", 2 * day), scan_of("b", "A1", 29 * day), scan_of("c", "A5", 21 * day)],
  ) == "B1 ? unscanned, A1 b scanned_late, A3 a overdue"
}

test "a bike that has left isn't listed, and lends nothing to the next one" {
  scanned = [scan_of("x", "A1", 2 * day)]
  expect listed([("A1", day, :occupied), ("A1", 29 * day, :empty)], scanned) == ""
  expect listed(
    [("A1", day, :occupied), ("A1", 3 * day, :empty), ("A1", 4 * day, :occupied)],
    scanned,
  ) == "A1 ? unscanned"
}

test "a bike that moved is listed once, where it was last scanned" {
  expect listed(
    [
      ("A1", day, :occupied),
      ("A1", 3 * day, :empty),
      ("A1", 3 * day + 9s, :occupied),
      ("B1", 4 * day, :occupied),
    ],
    [scan_of("x", "B1", 5 * day), scan_of("x", "A1", 2 * day)],
  ) == "B1 x overdue, A1 ? unscanned"
}

test "an unscanned bike came after the last scan in its space" {
  (scanned_on, expected) = each((25, ""), (15, "A1 ? unscanned"))
  expect listed(
    [("A1", day, :occupied), ("A1", 26 * day, :empty), ("A1", 26 * day + 9s, :occupied)],
    [scan_of("x", "A1", scanned_on * day), scan_of("x", "street", 27 * day)],
  ) == expected
}

test "a scan outside the layout is a sighting elsewhere" {
  expect listed(
    [("A1", day, :occupied)],
    [scan_of("x", "A1", 2 * day), scan_of("x", "street", 20 * day), scan_of("x", "A1", 21 * day)],
  ) == "A1 stuck"
}

// ## Suspect sensors

test "an offline sensor is suspect, and the bike under it is doubtful" {
  expect listed(
    [
      ("A1", day, :occupied),
      ("A1", 29 * day, :offline),
      ("A3", day, :offline),
      ("A5", 30 * day - 2m, :offline),
    ],
    [scan_of("x", "A1", 2 * day)],
  ) == "A1 x outage, A1 offline, A3 offline"
}

test "a sensor that reads empty under a bike neither clears it nor proves it" {
  expect listed([], [scan_of("x", "A1", 2 * day), scan_of("x", "A1", 29 * day)])
    == "A1 x outage, A1 missed a bike"
}

test "a blip or an outage doesn't clear a bike that its sensor misses" {
  (state, length) = each((State.occupied, 9s), (State.offline, 1h))
  start = each(10, 25) * day
  expect listed(
    [("A1", start, state), ("A1", start + length, :empty)],
    [scan_of("x", "A1", 20 * day)],
  ) == "A1 x outage, A1 missed a bike"
}

test "a sensor that missed a bike is trusted again once it has read steadily" {
  expect listed(
    [("A1", 3 * day, :occupied), ("A1", 3 * day + 3m, :empty)],
    [scan_of("x", "A1", 2 * day)],
  ) == "A1 missed a bike"
}

test "a scan just after the bike left is put down to the clocks" {
  expect listed(
    [("A1", day, :occupied), ("A1", 2 * day, :empty)],
    [scan_of("x", "A1", 2 * day + 1m)],
  ) == ""
}

test "a scan just before the sensor came on is put down to the clocks" {
  expect listed([("A1", day, :occupied)], [scan_of("x", "A1", day - 1m)]) == "A1 ? unscanned"
}

test "a commuter on a stuck sensor is only doubtful" {
  giveaway = each(scan_of("y", "A1", 2 * day), scan_of("x", "street", 4 * day))
  expect listed(
    [("A1", day, :occupied), ("A1", 5 * day, :empty), ("A1", 5 * day + 1s, :occupied)],
    [giveaway, scan_of("x", "A1", 3 * day), scan_of("x", "A1", 6 * day)],
  ) == "A1 x stuck_sensor, A1 stuck"
}

test "a sensor that was on while a bike stood elsewhere, and didn't notice it come, is stuck" {
  scanned = [scan_of("x", "street", 4 * day), scan_of("x", "A1", 6 * day)]
  expected = "A1 x stuck_sensor, A1 stuck"
  expect listed([("A1", day, :occupied)], scanned) == expected

  // It makes no difference that the bike left in a flicker or an outage.
  (state, length) = each((State.empty, 5s), (State.offline, 1h))
  expect listed(
    [("A1", day, :occupied), ("A1", 3 * day, state), ("A1", 3 * day + length, :occupied)],
    scanned + [scan_of("x", "A1", 2 * day)],
  ) == expected
}

test "a scan just before the sensor came on still shows that it's stuck" {
  expect listed(
    [("A1", day, :occupied)],
    [scan_of("y", "A1", day - 1m), scan_of("x", "A1", 2 * day)],
  ) == "A1 x stuck_sensor, A1 stuck"
}

test "a sighting elsewhere just after the sensor came on is put down to the clocks" {
  expect listed(
    [("A1", day, :occupied)],
    [scan_of("x", "street", day + 1m), scan_of("x", "A1", 2 * day)],
  ) == "A1 x overdue"
}

test "a stuck sensor is trusted again once it has read empty" {
  expect listed(
    [("A1", day, :occupied), ("A1", 5 * day, :empty), ("A1", 6 * day, :occupied)],
    [scan_of("y", "A1", 2 * day), scan_of("x", "A1", 3 * day), scan_of("x", "A1", 7 * day)],
  ) == "A1 x overdue"
}

// Lists A1, which comes on on day 1 and flickers on day 10, where "c" is scanned on day 12.
fn after_two_changes(breaks: [(Duration, State)], a_at: Duration, b_at: Duration) -> Text {
  readings: List<(Duration, State)> = [
    (day, :occupied),
    (10 * day, :empty),
    (10 * day + 9s, :occupied),
  ]
  listed((readings + breaks).map(((offset, state)) => ("A1", offset, state)), [
    scan_of("a", "A1", a_at),
    scan_of("b", "A1", b_at),
    scan_of("c", "A1", 12 * day),
  ])
}

test "a change of bike counts from a scan just before the sensor came on" {
  flicker: List<(Duration, State)> = [(5 * day, :empty), (5 * day + 9s, :occupied)]
  expect after_two_changes(flicker, day - 1m, 7 * day) == "A1 c stuck_sensor, A1 stuck"
  expect after_two_changes(flicker, day - 3m, 7 * day) == "A1 c overdue"
}

test "a change of bike doesn't count if either scan was made during an outage" {
  (a_at, b_at) =
    each((2 * day, 5 * day + 1s), (6 * day - 1s, 7 * day), (5 * day + 1s, 5 * day + 2s))
  expect after_two_changes([(5 * day, :offline), (6 * day, :occupied)], a_at, b_at)
    == "A1 c overdue"
}

test "only the flickers between its two scans excuse a change of bike" {
  burst: List<(Duration, State)> = [
    (5 * day, :empty),
    (5 * day + 90s, :occupied),
    (5 * day + 100s, :empty),
    (5 * day + 190s, :occupied),
  ]
  (a_at, b_at) = each((2 * day, 5 * day + 95s), (5 * day + 95s, 7 * day))
  expect after_two_changes(burst, a_at, b_at) == "A1 c stuck_sensor, A1 stuck"
}

test "twenty flickers in the last day make a sensor suspect, but don't save the bike" {
  times = each(19, 20)
  var changes: List<(Str, Duration, State)> = [("A1", day, :occupied)]
  for hour in -5..=times {
    start = 29 * day + 1h * hour - 30m
    changes.extend([("A1", start, :empty), ("A1", start + 5s, :occupied)])
  }

  expect listed(changes, [scan_of("x", "A1", 2 * day)])
    == if times == 20 { "A1 x overdue, A1 flickered 20 times" } else { "A1 x overdue" }
}

// Returns the changes of a sensor that has had a brief blip every 150 seconds for most of a year.
fn chatter(name: Str, usual: State, blip: State) -> List<(Str, Duration, State)> {
  var changes = List<(Str, Duration, State)>()
  for number in 0..190_000 {
    start = 150s * number - 300 * day + 1h + 1s
    changes.extend([(name, start, blip), (name, start + 3s, usual)])
  }

  changes + [(name, 0s, usual)]
}

const old_wreck: List<(Str, Duration, State)> = [
  ("A1", -300 * day, :occupied),
  ("A1", 0s, :occupied),
]

// These run into a test's limit on steps if the work grows with the square of the blips.
test "a sensor that blips all the time beside a wreck doesn't hold up the list" {
  expect listed(old_wreck + chatter("A2", :empty, :occupied), [scan_of("x", "A1", day)])
    .starts_with("A1 x overdue, A2 flickered")
}

test "no kind of chatter holds up the list, under a wreck or within two spaces of it" {
  (name, usual, blip, spaces) = each(
    ("A1", State.occupied, State.empty, "A1"),
    ("A1", State.occupied, State.offline, "A1"),
    ("A2", State.empty, State.offline, "A1"),
    ("A2", State.occupied, State.offline, "A1+A2"),  // Both came on before the records begin.
    ("A3", State.empty, State.occupied, "A1"),
  )
  rounds = List.filled_by(30, number => scan_of("x", "A1", number * day + 12h))
  expect listed(old_wreck + chatter(name, usual, blip), rounds)
    == "{spaces} x overdue, {name} flickered 520 times"
}

// ## Wide bikes

fn wide_scan(sticker: Str, name: Str, offset: Duration) -> Scan {
  Scan { ..scan_of(sticker, name, offset), is_wide: true }
}

test "a bike that trips its neighbors is listed once" {
  pair: List<(Str, Duration, State)> = [("A1", day, :occupied), ("A2", day + 30s, :occupied)]
  expect listed(pair, []) == "A1+A2 ? unscanned"
  expect listed(pair, [scan_of("w", each("A1", "A2"), 2 * day)]) == "A1+A2 w overdue"
  expect listed(pair + [("A3", day, :occupied)], [scan_of("w", "A2", 2 * day)])
    == "A1+A2+A3 w overdue"
}

test "sensors that tripped apart, or in different racks, are two bikes" {
  expect listed(
    [("A1", day, :occupied), ("A2", day + 31s, :occupied)],
    [scan_of("x", "A1", 2 * day)],
  ) == "A1 x overdue, A2 ? unscanned"
  expect listed([("A4", day, :occupied), ("A5", day, :occupied)], [scan_of("x", "A4", 2 * day)])
    == "A4 x overdue, A5 ? unscanned"
}

test "a scan in a wide bike's other space isn't a sighting elsewhere" {
  expect listed(
    [("A1", day, :occupied), ("A2", day, :occupied)],
    [scan_of("w", "A1", 2 * day), scan_of("w", "A2", 20 * day), scan_of("w", "A1", 29 * day)],
  ) == "A1+A2 w overdue"
}

test "an attendant can show that a bike is wide, by a mark or by scanning it in both spaces" {
  apart: List<(Str, Duration, State)> = [("A1", day, :occupied), ("A2", day + 1h, :occupied)]
  expect listed(apart, [wide_scan("w", each("A1", "A2"), 2 * day)]) == "A1+A2 w overdue"
  expect listed(apart, [scan_of("w", "A1", 2 * day), scan_of("w", "A2", 2 * day + 9s)])
    == "A1+A2 w overdue"
}

test "of two bikes whose sensors tripped together, either may be hiding the other's trips" {
  expect listed(
    [("A1", day, :occupied), ("A2", day, :occupied)],
    [scan_of("w", "A1", 2 * day), scan_of("x", "A2", 3 * day)],
  ) == "A1 w wide_neighbor, A2 x wide_neighbor"
}

test "a wide bike is proved once the bike that squeezed in beside it is seen elsewhere" {
  expect listed(
    [("A1", day, :occupied), ("A2", day, :occupied)],
    [scan_of("x", "A2", 3 * day), scan_of("x", "street", 4 * day), scan_of("w", "A1", 5 * day)],
  ) == "A1+A2 w overdue, A2 stuck"
}

test "a commuter stays doubtful for a whole limit after the wide neighbor leaves" {
  (left_on, expected) = each((29, "A2 x wide_neighbor"), (10, "A2 x overdue"))
  expect listed(
    [("A1", day, :occupied), ("A2", day, :occupied), ("A1", left_on * day, :empty)],
    [scan_of("w", "A1", 2 * day), scan_of("x", "A2", 3 * day), scan_of("x", "A2", 11 * day)],
  ) == expected
}

test "a bike that's marked wide casts doubt on a neighbor that came first" {
  expect listed(
    [("A2", day, :occupied), ("A1", day + 2h, :occupied)],
    [wide_scan("w", "A1", 2 * day), scan_of("x", "A2", 2 * day)],
  ) == "A1 w overdue, A2 x wide_neighbor"
}

test "a wide bike may have come during an outage, or before the records begin" {
  scanned = [scan_of("w", "A1", 6 * day), scan_of("x", "A2", 6 * day)]
  expected = "A1 w wide_neighbor, A2 x wide_neighbor"
  expect listed([("A1", 0s, :occupied), ("A2", 0s, :offline), ("A2", day, :occupied)], scanned)
    == expected
  expect listed(
    [
      ("A1", day, :occupied),
      ("A1", 3 * day, :offline),
      ("A2", 4 * day, :occupied),
      ("A1", 5 * day, :occupied),
    ],
    scanned,
  ) == expected
}

test "a flicker as a commuter parks next door doesn't save a wreck, though an outage does" {
  (state, length, expected) = each(
    (State.empty, 2m, "A1 w overdue"),
    (State.offline, 2m, "A1 w overdue"),
    (State.offline, 2m + 1s, "A1 w wide_neighbor"),
  )
  expect listed(
    [
      ("A1", day, :occupied),
      ("A1", 25 * day, state),
      ("A1", 25 * day + length, :occupied),
      ("A2", 25 * day + 5s, :occupied),
      ("A2", 25 * day + 9h, :empty),
    ],
    [scan_of("w", "A1", 2 * day), scan_of("x", "A2", 25 * day + 3h)],
  ) == expected
}

test "a wide bike doesn't take in a space that filled after it was last scanned" {
  expect listed(
    [("A1", day, :occupied), ("A2", 3 * day, :occupied)],
    [wide_scan("w", "A1", 2 * day)],
  ) == "A1 w overdue, A2 ? unscanned"
}

test "a wide bike's earlier visit to the space beside it is a sighting elsewhere" {
  expect listed(
    [
      ("A1", day, :occupied),
      ("A2", day, :occupied),
      ("A1", 20 * day, :empty),
      ("A1", 21 * day, :occupied),
    ],
    [wide_scan("w", "A1", 2 * day), wide_scan("w", "A2", 22 * day)],
  ) == "A1+A2 w scanned_late"
}

test "a sensor isn't blamed for being on before a wide bike was first scanned in its space" {
  expect listed(
    [
      ("A1", day, :occupied),
      ("A2", day + 1h, :occupied),
      ("A1", 5 * day, :empty),
      ("A1", 5 * day + 5m, :occupied),
    ],
    [scan_of("w", "A1", 2 * day), scan_of("w", "A1", 6 * day), scan_of("w", "A2", 6 * day + 9s)],
  ) == "A1+A2 w overdue"
}

// Returns the longest stay of "w" in days, or 0 if it has no row. It's in A1 from day 1, and is
// scanned there on day 29.
fn longest_in_a1(changes: [(Str, Duration, State)], scanned: [Scan]) -> Int {
  in_a1: List<(Str, Duration, State)> = [("A1", day, :occupied)]
  for finding in on_day_30(in_a1 + changes, scanned + [scan_of("w", "A1", 29 * day)]) {
    if finding is :bike(bike) and bike.sticker == "w" {
      return (bike.stay.longest else forever) / day
    }
  }

  0
}

test "only its own mark, made while both were occupied, shows that a bike covered the next space" {
  (mark, expected) = each(
    (wide_scan("w", "A1", 7 * day), 29),
    (wide_scan("w", "A1", 12 * day), 29),
    (wide_scan("w", "A1", 4 * day), 20),
    (wide_scan("w", "A1", 22 * day), 20),
    (wide_scan("x", "A2", each(7, 12) * day), 20),
  )
  expect longest_in_a1(
    [("A2", 5 * day, :occupied), ("A2", 20 * day, :empty)],
    [mark, scan_of("w", "A2", 10 * day)],
  ) == expected
}

test "spaces weren't one bike while another bike stood in the first of them, or between them" {
  readings: List<(Str, Duration, State)> = [
    ("A2", day, :occupied),
    ("A3", day, :occupied),
    ("A3", 20 * day, :empty),
  ]
  (name, since_x) = each(("A1", 25), ("A2", 29))
  scanned = [scan_of("x", name, 5 * day), scan_of("w", "A3", 10 * day)]
  expect longest_in_a1(readings, scanned) == 20
  expect longest_in_a1(readings, scanned + [scan_of("x", "street", 11 * day)]) == 20
  expect longest_in_a1(readings, scanned + [scan_of("x", "street", 9 * day)]) == since_x
  expect longest_in_a1(readings, scanned + [scan_of("w", name, 10 * day + 9s)]) == since_x
}

test "a bike wasn't covering a space that's too far along, or beyond an empty one" {
  (tripped, name) = each((["A2", "A3", "A4"][..], "A4"), (["A3"][..], "A3"))
  readings = tripped.map(other => (other, day, State.occupied))
  expect longest_in_a1(readings, [wide_scan("w", name, 10 * day)]) == 20
}

test "a wide bike that moves into its neighbor's space counts from its first scan there" {
  expect listed(
    [
      ("A1", day, :occupied),
      ("A2", day + 1h, :occupied),
      ("A1", 20 * day, :empty),
      ("A1", 20 * day + 9s, :occupied),
    ],
    [scan_of("x", "A1", 2 * day), wide_scan("w", "A2", 3 * day), wide_scan("w", "A1", 21 * day)],
  ) == "A1+A2 w scanned_late"
}

test "a marked wide bike is listed once, even if its own sensor has been out since it came" {
  (own, beside) = each(("A1", "A2"), ("A2", "A1"))
  expect listed([(own, day, :offline), (beside, day, :occupied)], [wide_scan("w", own, 2 * day)])
    == "A1+A2 w outage, {own} offline"
}

test "unscanned spaces before a wide bike don't cut it off from the space after it" {
  expect listed(
    [
      ("A1", day, :occupied),
      ("A2", day, :occupied),
      ("A3", 2 * day, :occupied),
      ("A4", 2 * day, :occupied),
    ],
    [wide_scan("w", "A3", 3 * day)],
  ) == "A1+A2 ? unscanned, A3+A4 w overdue"
}

test "a bike that was marked wide on an earlier visit still casts doubt on its neighbor" {
  (earlier, expected) = each(
    (wide_scan("w", "street", 1h), "A1 w overdue, A2 x wide_neighbor"),
    (scan_of("w", "street", 1h), "A1 w overdue, A2 x overdue"),
  )
  expect listed(
    [("A2", day, :occupied), ("A1", day + 2h, :occupied)],
    [earlier, scan_of("w", "A1", 2 * day), scan_of("x", "A2", 2 * day)],
  ) == expected
}

test "a bike that was scanned in both spaces casts doubt on one that squeezes in later" {
  expect listed(
    [
      ("A1", day, :occupied),
      ("A2", day + 1h, :occupied),
      ("A2", 3 * day, :empty),
      ("A2", 3 * day + 9s, :occupied),
    ],
    [scan_of("w", "A1", 2 * day), scan_of("w", "A2", 2 * day + 9s), scan_of("x", "A2", 4 * day)],
  ) == "A1+A2 x wide_neighbor"
}

test "a wide bike may have moved over from a stuck sensor" {
  expect listed(
    [("A1", day, :occupied), ("A2", day, :occupied)],
    [
      scan_of("x", "A1", 2 * day),
      scan_of("x", "street", 3 * day),
      wide_scan("w", "A1", 4 * day),
      wide_scan("w", "A2", 29 * day),
    ],
  ) == "A1+A2 w scanned_late, A1 stuck"
}

test "a wide bike may have moved over from a space where another was scanned since" {
  expect listed(
    [
      ("A2", day, :occupied),
      ("A1", 2 * day, :occupied),
      ("A1", 20 * day, :empty),
      ("A1", 20 * day + 9s, :occupied),
      ("A1", 22 * day, :empty),
      ("A1", 22 * day + 9s, :occupied),
    ],
    [
      wide_scan("w", "A1", 3 * day),
      scan_of("x", "A1", 21 * day),
      scan_of("x", "street", 23 * day),
      wide_scan("w", "A2", 25 * day),
    ],
  ) == "A1+A2 w scanned_late"
}

test "a bike may have moved over from a sensor that missed it" {
  expect listed(
    [("A2", day, :occupied), ("A1", 25 * day, :occupied)],
    [scan_of("x", "A1", 2 * day), scan_of("x", "A2", 29 * day)],
  ) == "A1+A2 x scanned_late, A1 missed a bike"
}

test "a bike may have moved over from a sensor that a wide neighbor held on" {
  expect listed(
    [("A1", day, :occupied), ("A2", day, :occupied), ("A3", 5 * day, :occupied)],
    [scan_of("x", "A2", 2 * day), wide_scan("w", "A3", 6 * day), scan_of("x", "A1", 29 * day)],
  ) == "A1+A2 x scanned_late, A3 w overdue"
}

test "a wide bike that came lately doesn't hide an unscanned one that has stood for long" {
  expect listed(
    [("A2", day, :occupied), ("A1", 29 * day, :occupied)],
    [wide_scan("w", "A1", 29 * day + 1h)],
  ) == "A2 ? unscanned"
}

test "a stay with no known start is longer than one that a wrong clock dates to 1970" {
  long_ago = -57 * 365 * day
  findings = on_day_30(
    [
      ("A1", long_ago - day, :empty),
      ("A1", long_ago, :occupied),
      ("A2", long_ago, :occupied),
      ("A1", 0s, :occupied),
      ("A2", 0s, :occupied),
    ],
    [],
  )
  expect findings is [:bike(bike)] and bike.spaces == ["A1", "A2"] and bike.stay.longest is none
}

test "no bike is wider than three spaces" {
  all_four = ["A1", "A2", "A3", "A4"].map(name => (name, day, State.occupied))
  expect listed(all_four, [scan_of("w", "A2", 2 * day)]) == "A1+A2+A3 w overdue, A4 ? unscanned"
  expect listed(all_four, [scan_of("w", "A3", 2 * day), scan_of("x", "A4", 2 * day)])
    == "A1+A2+A3 w wide_neighbor, A4 x wide_neighbor"
}

test "a bike over three spaces casts doubt on one end, even if it's scanned at the other" {
  all_three = ["A1", "A2", "A3"].map(name => (name, day, State.occupied))
  scanned = [wide_scan("w", "A1", 3 * day), scan_of("x", "A3", 5 * day)]
  expected = "A1+A2 w wide_neighbor, A3 x wide_neighbor"
  expect listed(all_three, scanned) == expected
  expect listed(all_three, scanned + [wide_scan("w", "A2", 2 * day)]) == expected
}

test "a wide neighbor counts even if the clocks put its scan just outside its stay" {
  offset = each(2 * day - 1m, 25 * day + 1m)
  expect listed(
    [("A2", day, :occupied), ("A1", 2 * day, :occupied), ("A1", 25 * day, :empty)],
    [scan_of("x", "A2", day + 1h), wide_scan("w", "A1", offset)],
  ) == "A2 x wide_neighbor"
}

test "a bike two spaces away casts no doubt unless all three sensors tripped together" {
  scanned = [scan_of("x", "A1", 2 * day), wide_scan("w", "A3", 3 * day)]
  expect listed([("A1", day, :occupied), ("A3", day, :occupied)], scanned)
    == "A1 x overdue, A3 w overdue"
  expect listed([("A1", day, :occupied), ("A2", 1h, :offline), ("A3", 2 * day, :occupied)], scanned)
    == "A1 x overdue, A2 offline, A3 w overdue"
}

test "a wide neighbor hasn't left just because it's scanned in its other space" {
  expect listed(
    [("A3", day, :occupied), ("A1", 2 * day, :occupied), ("A2", 2 * day, :occupied)],
    [wide_scan("w", "A2", 3 * day), wide_scan("w", "A1", 4 * day), scan_of("x", "A3", 5 * day)],
  ) == "A1+A2 w overdue, A3 x wide_neighbor"
}

test "a space whose sensor has noticed nothing isn't joined to the bike beside it" {
  readings: List<(Str, Duration, State)> = [("A1", day, :occupied), ("A2", day, :offline)]
  expect listed(readings, [wide_scan("w", "A1", 2 * day)]) == "A1 w overdue, A2 offline"
  expect listed(readings, [
    wide_scan("w", "A2", 2 * day),
    scan_of("w", "street", 3 * day),
    scan_of("x", "A1", 4 * day),
  ]) == "A1 x overdue, A2 offline"
}

test "scans in two spaces more than a flicker apart are a move, and not a wide bike" {
  apart: List<(Str, Duration, State)> = [("A1", day, :occupied), ("A2", day + 1h, :occupied)]
  scanned = [scan_of("x", "A1", 2 * day), scan_of("x", "A2", 2 * day + 3m)]
  expect listed(apart, scanned) == "A1 ? unscanned, A1 stuck, A2 x stuck_sensor, A2 stuck"

  noticed = apart + [("A2", 2 * day + 1m, :empty), ("A2", 2 * day + 70s, :occupied)]
  expect listed(noticed, scanned) == "A1 ? unscanned, A1 stuck, A2 x overdue"
}

test "a sensor may flicker for a while as a wide bike is pushed in" {
  expect listed(
    [
      ("A1", day, :occupied),
      ("A1", day + 1s, :empty),
      ("A1", day + 100s, :occupied),
      ("A2", day + 100s, :occupied),
    ],
    [scan_of("w", "A1", 2 * day)],
  ) == "A1+A2 w overdue"
}

// ## Seals

fn flicker_at(name: Str, offset: Duration) -> List<(Str, Duration, State)> {
  [(name, offset, :empty), (name, offset + 9s, :occupied)]
}

const a1_from_day_1: List<(Str, Duration, State)> = [("A1", day, :occupied)]

test "a sensor that missed a seal's break is still distrusted under the next bike" {
  (last, expected) = each(
    (broken(scan_of("c", "A1", 4 * day)), "A1 x stuck_sensor, A1 stuck"),
    (sealed(scan_of("c", "A1", 4 * day), "S1"), "A1 x overdue"),
  )
  first = sealed(scan_of("c", "A1", each(2 * day, day - 1m)), "S1")
  next = sealed(scan_of("x", "A1", 6 * day), "S2")
  expect listed(a1_from_day_1 + flicker_at("A1", 5 * day), [first, last, next]) == expected
}

test "a break doesn't blame the sensor if the bike no longer wore a seal" {
  readings = a1_from_day_1 + flicker_at("A1", 3 * day) + flicker_at("A1", 5 * day)
  found = broken(scan_of("x", "A1", 6 * day))
  expect listed(readings, [scan_of("x", "A1", 2 * day), found]) == "A1 x overdue"

  // A sighting elsewhere ends the wearing too, but that trip shows the sensor to be stuck.
  first = sealed(scan_of("x", "A1", 2 * day), "S1")
  expect listed(readings, [first, scan_of("x", "street", 4 * day), found])
    == "A1 x stuck_sensor, A1 stuck"
}

test "a wide bike's break blames a sensor only if both scans were in its space" {
  both = a1_from_day_1 + [("A2", day, State.occupied)]
  (first, found) = (sealed(scan_of("w", "A1", 2 * day), "S1"), broken(scan_of("w", "A1", 6 * day)))
  beside = scan_of("w", "A2", 4 * day)
  expect listed(both, [first, beside, found]) == "A1+A2 w stuck_sensor, A1 stuck"
  expect listed(both, [first, sealed(beside, "S1"), found]) == "A1+A2 w overdue"
  expect listed(both, [first, broken(beside), found]) == "A1+A2 w overdue"

  // The scan beside it doesn't become a sighting elsewhere when that space empties.
  flickers = flicker_at("A1", 3 * day) + flicker_at("A1", 5 * day)
  expect listed(both + flickers + [("A2", 9 * day, State.empty)], [first, beside, found])
    == "A1 w stuck_sensor, A1 stuck"
}

// Returns the shortest stay in days of "w", which covers A1 and A2. It's scanned in A2 on the given
// day, and in A1 with its seal on days 10 and 20.
fn sealed_wide_shortest(
  changes: [(Str, Duration, State)],
  in_a2_on: Int,
  others: [Scan] = [],
) -> Int {
  scanned: List<Scan> = [
    scan_of("w", "A2", in_a2_on * day),
    sealed(scan_of("w", "A1", 10 * day), "S1"),
    sealed(scan_of("w", "A1", 20 * day), "S1"),
  ]
  both = a1_from_day_1 + [("A2", day, State.occupied)]
  [:bike(bike), ..] = on_day_30(both + changes, scanned + others) else panic("it has no row")
  bike.stay.shortest / day
}

test "a seal vouches for an outage in a wide bike's other space, unless that lasts beyond it" {
  (start, end, in_a2_on, days) =
    each((15, 16, 2, 28), (9, 11, 2, 20), (9, 16, 12, 20), (19, 21, 12, 10), (22, 23, 12, 10))
  outage: List<(Str, Duration, State)> = [
    ("A2", start * day, :offline),
    ("A2", end * day, :occupied),
  ]
  expect sealed_wide_shortest(outage, in_a2_on) == days
}

test "a seal vouches for a wide neighbor of a wide bike's other space, once that has left" {
  (left_on, days) = each((20, 20), (21, 10))
  neighbor: List<(Str, Duration, State)> = [
    ("A3", 5 * day, :occupied),
    ("A3", left_on * day, :empty),
  ]
  expect sealed_wide_shortest(neighbor, 12, [wide_scan("n", "A3", 6 * day)]) == days
}

test "a seal that's scanned at the list's time doesn't end a doubt that's still there" {
  scanned = [sealed(scan_of("x", "A1", 3 * day), "S1"), sealed(scan_of("x", "A1", 30 * day), "S1")]
  expect listed(a1_from_day_1, [scan_of("y", "A1", 2 * day), scanned[0], scanned[1]])
    == "A1 x stuck_sensor, A1 stuck"
  expect listed(a1_from_day_1 + [("A2", day, State.occupied)], [
    scan_of("w", "A2", 2 * day),
    scanned[0],
    scanned[1],
  ]) == "A1 x wide_neighbor, A2 w wide_neighbor"
}

test "a scan in a space that a wide bike was covering doesn't end the wearing of its seal" {
  readings = a1_from_day_1 + [("A2", day, State.occupied), ("A2", 20 * day, State.empty)]
  findings = on_day_30(readings, [
    sealed(scan_of("w", "A1", 2 * day), "S1"),
    scan_of("w", "A2", 19 * day),
    scan_of("w", "A1", 25 * day),
  ])
  expect findings[0] is :bike(bike) and bike.stay.verdict(usual_rules.limit) == :check
}

test "a wide bike's other space lends it a longest stay up to a break, but no seal" {
  (last, longest) = each(
    (sealed(wide_scan("w", "A2", 26 * day), "S1"), 29 * day),
    (sealed(wide_scan("w", "A2", 26 * day), "S2"), 25 * day),
  )
  readings = a1_from_day_1 + [("A2", 20 * day, State.occupied)]
  findings = on_day_30(readings, [sealed(scan_of("w", "A1", 5 * day), "S1"), last])
  expect findings.first() is some(:bike(bike))
    and bike.stay.longest == longest
    and bike.stay.shortest == 4 * day
    and bike.stay.seal?.worn_for == 4 * day
}
