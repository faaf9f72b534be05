import ./helpers { at, day, scan_of, usual_rules }
import ./timeline { State }

// Surveys two aisles on day 30. Every space is empty from day 0 until a change says otherwise.
fn findings_for(changes: [(Str, Duration, State)], scanned: [Scan]) -> List<Finding> {
  aisles: List<Aisle> = [
    Aisle { name: "B", racks: [["B1"]] },
    Aisle { name: "A", racks: [["A1", "A2", "A3", "A4"], ["A5"]] },
  ]
  var by_space = Map<Text, List<Change>>()
  for name in ["B1", "A1", "A2", "A3", "A4", "A5"] {
    by_space[name] = [Change { at: at(0s), state: :empty }]
  }

  for (name, offset, state) in changes {
    by_space.get_or_insert(name, []).push(Change { at: at(offset), state })
  }

  window = Window { start: at(0s), recorded_until: at(30 * day), end: at(30 * day) }
  records = Records { window, aisles, changes: by_space, scans: scanned }
  survey(records, usual_rules).flat_map(aisle => aisle.findings)
}

fn describe(finding: Finding) -> Text {
  match finding {
    :bike(bike) => {
      verdict = if bike.stay.verdict(usual_rules.limit) == :overdue {
        "overdue"
      } else {
        bike.stay.doubt.name
      }

      "{bike.spaces.join("+")} {bike.sticker else "?"} {verdict}"
    }
    :sensor(space, fault) => match fault {
      :offline(_) => "{space} offline"
      :missed_bike(_) => "{space} missed a bike"
      :stuck => "{space} stuck"
      :flickering(times) => "{space} flickered {times} times"
    }
  }
}

fn listed(changes: [(Str, Duration, State)], scanned: [Scan]) -> Text {
  findings_for(changes, scanned).map(finding => describe(finding)).join(", ")
}

test "an empty garage has no findings" { expect listed([], []) == "" }

test "findings are in the layout's order, and leave out bikes within the limit" {
  expect listed(
    [
      ("A3", day, :occupied),
      ("A1", 2 * day, :occupied),
      ("B1", day, :occupied),
      ("A5", 20 * day, :occupied),
    ],
    [scan_of("a", "A3", 2 * day), scan_of("b", "A1", 29 * day), scan_of("c", "A5", 21 * day)],
  ) == "B1 ? unscanned, A1 b scanned_late, A3 a overdue"
}

test "a bike that has left isn't listed, and lends nothing to the next one" {
  scanned = [scan_of("x", "A1", 2 * day)]
  expect listed([("A1", day, :occupied), ("A1", 29 * day, :empty)], scanned) == ""
  expect listed(
    [("A1", day, :occupied), ("A1", 3 * day, :empty), ("A1", 4 * day, :occupied)],
    scanned,
  ) == "A1 ? unscanned"
}

test "a bike that moved is listed once, where it was last scanned" {
  expect listed(
    [
      ("A1", day, :occupied),
      ("A1", 3 * day, :empty),
      ("A1", 3 * day + 9s, :occupied),
      ("B1", 4 * day, :occupied),
    ],
    [scan_of("x", "B1", 5 * day), scan_of("x", "A1", 2 * day)],
  ) == "B1 x overdue, A1 ? unscanned"
}

test "a scan outside the layout is a sighting elsewhere" {
  expect listed(
    [("A1", day, :occupied)],
    [scan_of("x", "A1", 2 * day), scan_of("x", "street", 20 * day), scan_of("x", "A1", 21 * day)],
  ) == "A1 stuck"
}

// ## Suspect sensors

test "an offline sensor is suspect, and the bike under it is doubtful" {
  expect listed(
    [
      ("A1", day, :occupied),
      ("A1", 29 * day, :offline),
      ("A3", day, :offline),
      ("A5", 30 * day - 2m, :offline),
    ],
    [scan_of("x", "A1", 2 * day)],
  ) == "A1 x outage, A1 offline, A3 offline"
}

test "a sensor that reads empty under a bike neither clears it nor proves it" {
  expect listed([], [scan_of("x", "A1", 2 * day), scan_of("x", "A1", 29 * day)])
    == "A1 x outage, A1 missed a bike"
}

test "a scan just after the bike left is put down to the clocks" {
  expect listed(
    [("A1", day, :occupied), ("A1", 2 * day, :empty)],
    [scan_of("x", "A1", 2 * day + 1m)],
  ) == ""
}

test "a commuter on a stuck sensor is only doubtful" {
  giveaway = each(scan_of("y", "A1", 2 * day), scan_of("x", "street", 4 * day))
  expect listed(
    [("A1", day, :occupied), ("A1", 5 * day, :empty), ("A1", 5 * day + 1s, :occupied)],
    [giveaway, scan_of("x", "A1", 3 * day), scan_of("x", "A1", 6 * day)],
  ) == "A1 x stuck_sensor, A1 stuck"
}

test "a stuck sensor is trusted again once it has read empty" {
  expect listed(
    [("A1", day, :occupied), ("A1", 5 * day, :empty), ("A1", 6 * day, :occupied)],
    [scan_of("y", "A1", 2 * day), scan_of("x", "A1", 3 * day), scan_of("x", "A1", 7 * day)],
  ) == "A1 x overdue"
}

test "twenty flickers in the last day make a sensor suspect, but don't save the bike" {
  times = each(19, 20)
  var changes: List<(Str, Duration, State)> = [("A1", day, :occupied)]
  for hour in -5..=times {
    start = 29 * day + 1h * hour - 30m
    changes.extend([("A1", start, :empty), ("A1", start + 5s, :occupied)])
  }

  expect listed(changes, [scan_of("x", "A1", 2 * day)])
    == if times == 20 { "A1 x overdue, A1 flickered 20 times" } else { "A1 x overdue" }
}
