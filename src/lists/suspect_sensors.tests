// Whole lists on day 60, for sensors that need a technician.
import server/scenarios { Peers }
import ../helpers { Reading, a1_from_day_1, at, day, interrupted_once }
import ../main {
  Servers, a1_is_stuck, day_60, expect_rows, marked, printed_list, rows_of, scan_item, with_rack,
}
import ../timeline { State }

with scenarios
with Peers = Servers()

// ## Sensors that are offline, miss a bike or flicker

const out_under_c = "A1 doubtful c 0d 0h to 59d 0h could have left while the sensor was out"

test "a scan refutes an empty period if it's at least a flicker from both ends" {
  refuted: List<Text> = [out_under_c, "A1 sensor read empty under a bike at 2027-01-03 00:02 UTC"]
  (delay, expected) = each((2m, refuted), (2m - 1s, List<Text>()))
  expect_rows(
    a1_from_day_1 + [("A1", 2 * day, State.empty)],
    [scan_item("c", "A1", 2 * day + delay)],
    expected,
  )
}

test "a sensor that missed a bike and is now offline is listed only as offline" {
  expect_rows(
    a1_from_day_1 + [("A1", 2 * day, State.empty), ("A1", 50 * day, State.offline)],
    [scan_item("c", "A1", 3 * day)],
    [out_under_c, "A1 sensor offline since 2027-02-20 00:00 UTC"],
  )
}

test "a sensor that flickered twenty times in the last day is listed after its wreck" {
  var readings = copy a1_from_day_1
  for hour in 1..=20 {
    start = 59 * day + 1h * hour
    readings.extend([("A1", start, :empty), ("A1", start + 5s, :occupied)])
  }

  expect_rows(
    readings,
    [scan_item("x", "A1", 2 * day)],
    ["A1 OVERDUE x 58d 0h to 59d 0h", "A1 sensor flickered 20 times in the last day"],
  )
}

// ## Stuck sensors that missed two swaps

// A1 reads occupied from day 1, but for an interruption on day 5 and a flicker on day 12.
fn interrupted_twice(state: State, length: Duration) -> List<Reading> {
  [
    ("A1", day, :occupied),
    ("A1", 5 * day, state),
    ("A1", 5 * day + length, :occupied),
    ("A1", 12 * day, :empty),
    ("A1", 12 * day + 10s, :occupied),
  ]
}

const three_in_turn: List<Text> = [
  scan_item("a", "A1", 2 * day),
  scan_item("b", "A1", 9 * day),
  scan_item("c", "A1", 16 * day),
  scan_item("c", "A1", 58 * day),
]

test "a sensor that only flickered through two changes of bike is stuck" {
  expect_rows(interrupted_twice(:empty, 10s), three_in_turn, [
    "A1 doubtful c 0d 0h to 51d 0h the sensor may be stuck",
    a1_is_stuck,
  ])
}

test "one change of bike in a flicker may be a quick swap, even after another in an outage" {
  expected: List<Text> = ["A1 OVERDUE c 44d 0h to 51d 0h"]
  if each(true, false) {
    expect_rows(interrupted_twice(:empty, 10s), three_in_turn[1..], expected)
  } else {
    expect_rows(interrupted_twice(:offline, 1h), three_in_turn, expected)
  }
}

// ## Stuck sensors that missed a trip or a move

// "c" stands in another space from day 3.9 to day 4.1.
fn visit_to(name: Str) -> List<Reading> {
  [(name, day * 39 / 10, :occupied), (name, day * 41 / 10, :empty)]
}

fn there_and_back(name: Str) -> List<Text> {
  [scan_item("c", "A1", 2 * day), scan_item("c", name, 4 * day), scan_item("c", "A1", 6 * day)]
}

test "a sensor that only flickered while a bike went elsewhere and came back is stuck" {
  stuck: List<Text> = ["A1 doubtful c 0d 0h to 56d 0h the sensor may be stuck", a1_is_stuck]
  trusted: List<Text> = ["A1 OVERDUE c 54d 0h to 56d 0h"]
  (state, first, second, expected) = each(
    (State.empty, 20s, 20s, stuck),
    (State.offline, 5s, 5s, stuck),
    (State.offline, 1h, 5s, trusted),
  )
  expect_rows(
    interrupted_once(state, 3 * day, first)
      + interrupted_once(state, 5 * day, second)
      + visit_to("B1"),
    there_and_back("B1") + [scan_item("c", "A1", 59 * day)],
    expected,
  )
}

test "a missed trip counts from a scan just before the sensor came on" {
  expect_rows(
    interrupted_once(:empty, 3 * day, 20s)
      + interrupted_once(:empty, 5 * day, 20s)
      + visit_to("B1"),
    [scan_item("c", "A1", day - 1m), scan_item("c", "B1", 4 * day), scan_item("c", "A1", 6 * day)],
    ["A1 doubtful c 0d 0h to 56d 0h the sensor may be stuck", a1_is_stuck],
  )
}

const stuck_and_joined: List<Text> = [
  "A1+A2 doubtful c 0d 0h to 56d 0h the sensor may be stuck",
  a1_is_stuck,
]

test "a visit next door shows a stuck sensor, though a mark later joins that space to the row" {
  // With no scan before the visit, the sensor still stayed on as the bike came.
  first = each(0, 1)
  expect_rows(
    a1_from_day_1 + visit_to("A2") + [("A2", 59 * day, State.occupied)],
    there_and_back("A2")[first..] + [scan_item("c", "A1", 59 * day + 12h, marked)],
    stuck_and_joined,
  )
}

test "a visit next door shows a stuck sensor, though an outage later joins that space to the row" {
  expect_rows(
    interrupted_once(:offline, 20 * day, 5m)
      + visit_to("A2")
      + [("A2", 20 * day + 1m, State.occupied)],
    there_and_back("A2") + [scan_item("c", "A1", 21 * day), scan_item("c", "A1", 59 * day + 12h)],
    stuck_and_joined,
  )
}

test "a stuck sensor is trusted again once the scan that exposed it has left the history" {
  scanned = [scan_item("x", "A1", 2 * day), scan_item("c", "A1", 3 * day)]
  with_rack(a1_from_day_1, scanned, 0s, () => {
    expect rows_of(printed_list("--at {day_60} --history 58"))
      == ["A1 doubtful c 0d 0h to 58d 0h the sensor may be stuck", a1_is_stuck]
    expect rows_of(printed_list("--at {day_60} --history 57")) == ["A1 OVERDUE c 57d 0h to 59d 0h"]
  })
}

// ## Stuck sensors that missed a seal's break

test "a seal that's broken under a sensor that stayed on shows that it's stuck" {
  found = scan_item("c", "A1", 47 * day, each(`"seal_broken": true`, `"seal": "S2"`))
  scanned = [scan_item("c", "A1", 2 * day), scan_item("c", "A1", 40 * day, `"seal": "S1"`), found]
  with_rack(a1_from_day_1, scanned, 0s, () => {
    expect rows_of(printed_list("--at {day_60}")) == [a1_is_stuck]
    expect rows_of(printed_list("--at {day_60} --limit 14"))
      == ["A1 doubtful c 0d 0h to 20d 0h the sensor may be stuck", a1_is_stuck]
  })
}
