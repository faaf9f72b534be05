import ./helpers { at, day, scan_of, usual_rules }
import ./timeline { State }

// Surveys two aisles on day 30. Every space is empty from day 0 until a change says otherwise.
fn findings_for(changes: [(Str, Duration, State)], scans: [Scan]) -> List<Finding> {
  aisles: List<Aisle> = [
    Aisle { name: "B", racks: [["B1"]] },
    Aisle { name: "A", racks: [["A1", "A2", "A3", "A4"], ["A5"]] },
  ]
  var by_space = Map<Text, List<Change>>()
  for name in ["B1", "A1", "A2", "A3", "A4", "A5"] {
    by_space[name] = [Change { at: at(0s), state: :empty }]
  }

  for (name, offset, state) in changes {
    by_space.get_or_insert(name, []).push(Change { at: at(offset), state })
  }

  window = Window { start: at(0s), recorded_until: at(30 * day), end: at(30 * day) }
  records = Records { window, aisles, changes: by_space, scans }
  survey(records, usual_rules).flat_map(aisle => aisle.findings)
}

fn describe(finding: Finding) -> Text {
  match finding {
    :bike(bike) => {
      verdict = if bike.stay.verdict(usual_rules.limit) == :overdue {
        "overdue"
      } else {
        bike.stay.doubt.name
      }

      "{bike.spaces.join("+")} {bike.sticker else "?"} {verdict}"
    }
  }
}

fn listed(changes: [(Str, Duration, State)], scans: [Scan]) -> Text {
  findings_for(changes, scans).map(finding => describe(finding)).join(", ")
}

test "an empty garage has no findings" { expect listed([], []) == "" }

test "findings are in the layout's order, and leave out bikes within the limit" {
  expect listed(
    [
      ("A3", day, :occupied),
      ("A1", 2 * day, :occupied),
      ("B1", day, :occupied),
      ("A5", 20 * day, :occupied),
    ],
    [scan_of("a", "A3", 2 * day), scan_of("b", "A1", 29 * day), scan_of("c", "A5", 21 * day)],
  ) == "B1 ? unscanned, A1 b scanned_late, A3 a overdue"
}

test "a bike that has left isn't listed, and lends nothing to the next one" {
  scans = [scan_of("x", "A1", 2 * day)]
  expect listed([("A1", day, :occupied), ("A1", 29 * day, :empty)], scans) == ""
  expect listed(
    [("A1", day, :occupied), ("A1", 3 * day, :empty), ("A1", 4 * day, :occupied)],
    scans,
  ) == "A1 ? unscanned"
}

test "a bike that moved is listed once, where it was last scanned" {
  expect listed(
    [
      ("A1", day, :occupied),
      ("A1", 3 * day, :empty),
      ("A1", 3 * day + 9s, :occupied),
      ("B1", 4 * day, :occupied),
    ],
    [scan_of("x", "B1", 5 * day), scan_of("x", "A1", 2 * day)],
  ) == "B1 x overdue, A1 ? unscanned"
}

test "a scan outside the layout is a sighting elsewhere" {
  expect listed(
    [("A1", day, :occupied)],
    [scan_of("x", "A1", 2 * day), scan_of("x", "street", 20 * day), scan_of("x", "A1", 21 * day)],
  ) == ""
}
