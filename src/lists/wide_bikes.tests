// Whole lists on day 60, for wide bikes and their neighbors.
import server/scenarios { Peers }
import ../helpers { a1_and_a2_from_day_1, a1_from_day_1, day, interrupted_once }
import ../main { Servers, a1_is_stuck, expect_rows, marked, scan_item }
import ../timeline { State }

with scenarios
with Peers = Servers()

// ## Scans in the space next door

const scanned_once_in_a2: List<Text> = [
  scan_item("w", "A1", 2 * day, marked),
  scan_item("w", "A1", 44 * day, marked),
  scan_item("w", "A2", 44 * day + 10s, marked),
  scan_item("w", "A1", 58 * day, marked),
]

test "a wide wreck keeps its row when its second space reads empty for a while" {
  expect_rows(
    [
      ("A1", day, :occupied),
      ("A2", day, :occupied),
      ("A2", 50 * day, :empty),
      ("A2", 50 * day + 5m, :occupied),
    ],
    scanned_once_in_a2,
    ["A1+A2 doubtful w 2d 0h to 59d 0h could have left while the sensor flickered"],
  )
}

test "a wide wreck keeps its row when another bike is scanned in its second space" {
  expect_rows(a1_and_a2_from_day_1, scanned_once_in_a2 + [scan_item("c", "A2", 52 * day)], [
    "A1 doubtful w 0d 0h to 59d 0h the sensor may be stuck",
    a1_is_stuck,
    "A2 sensor stayed occupied when a bike came or left",
  ])
}

test "a wide wreck keeps its row when its latest scan is in a space that once read empty" {
  (on, shortest) = each((58, "2d 0h"), (57, "3d 0h"))
  expect_rows(
    a1_and_a2_from_day_1 + [("A2", 50 * day, State.empty), ("A2", 50 * day + 5m, State.occupied)],
    [
      scan_item("w", "A1", 2 * day, marked),
      scan_item("w", "A1", on * day, marked),
      scan_item("w", "A2", 58 * day + 10s, marked),
    ],
    ["A1+A2 doubtful w {shortest} to 59d 0h could have left while the sensor flickered"],
  )
}

test "a narrow bike that was scanned next door had moved, which cuts both its stays" {
  expect_rows(
    [("A1", day, :occupied), ("A2", 40 * day, :occupied), ("A2", 50 * day, :empty)],
    [scan_item("n", "A1", 2 * day), scan_item("n", "A2", 44 * day), scan_item("n", "A1", 58 * day)],
    [a1_is_stuck],
  )
}

test "a bike wasn't covering the next space while another bike stood there" {
  expect_rows(
    a1_and_a2_from_day_1 + [("A1", 20 * day, State.empty)],
    [scan_item("x", "A2", 5 * day), scan_item("w", "A1", 10 * day), scan_item("w", "A2", 59 * day)],
    [
      "A2 doubtful w 0d 0h to 50d 0h the sensor may be stuck",
      "A2 sensor stayed occupied when a bike came or left",
    ],
  )
}

// ## Commuters beside a wide bike

const each_may_hide_the_other: List<Text> = [
  "A1 doubtful w 0d 0h to 55d 0h a wide neighbor may have held the sensor on",
  "A2 doubtful c 0d 0h to 59d 0h a wide neighbor may have held the sensor on",
]

test "a wide neighbor may have come during brief outages that add up to more than a flicker" {
  expect_rows(
    [
      ("A2", day, :occupied),
      ("A2", 5 * day - 60s, :offline),
      ("A1", 5 * day, :occupied),
      ("A2", 5 * day + 30s, :occupied),
      ("A2", 5 * day + 40s, :offline),
      ("A2", 5 * day + 130s, :occupied),
    ],
    [scan_item("w", "A1", 7 * day), scan_item("c", "A2", 7 * day)],
    each_may_hide_the_other,
  )
}

test "a wide neighbor may have come while the sensor read empty under a bike" {
  expect_rows(
    [
      ("A2", day, :occupied),
      ("A2", 4 * day, :empty),
      ("A1", 5 * day, :occupied),
      ("A2", 6 * day, :occupied),
    ],
    [scan_item("c", "A2", 5 * day), scan_item("w", "A1", 7 * day), scan_item("c", "A2", 7 * day)],
    each_may_hide_the_other,
  )
}

test "a bike that's scanned in both its spaces within a flicker casts doubt on its other side" {
  (apart, commuter) = each(
    (20s, "A1 doubtful c 0d 0h to 59d 0h a wide neighbor may have held the sensor on"),
    (121s, "A1 OVERDUE c 58d 0h to 59d 0h"),
  )
  expect_rows(
    a1_from_day_1 + [("A2", 3 * day, State.occupied), ("A3", 3 * day, State.occupied)],
    [
      scan_item("c", "A1", 2 * day),
      scan_item("w", "A3", 4 * day),
      scan_item("w", "A2", 4 * day + apart),
      scan_item("w", "A2", 59 * day),
      scan_item("c", "A1", 59 * day),
    ],
    [commuter, "A2+A3 OVERDUE w 56d 0h to 57d 0h"],
  )
}

// ## Commuters where a wide bike was scanned

fn w_then_c(mark: Str) -> List<Text> {
  [
    scan_item("w", "A1", 4 * day, mark),
    scan_item("c", "A1", 6 * day),
    scan_item("c", "A1", 59 * day),
  ]
}

test "a commuter isn't tagged where a wide bike was scanned, unless that space has read empty" {
  doubted: List<Text> = [
    "A1+A2 doubtful c 0d 0h to 56d 0h a wide neighbor may have held the sensor on",
  ]
  apart: List<Text> = [
    "A1 OVERDUE c 54d 0h to 54d 23h",
    "A2 doubtful ? 0d 0h to 59d 0h no scan says which bike this is",
  ]
  (state, length, expected) =
    each((State.empty, 20s, doubted), (State.offline, 1h, doubted), (State.empty, 1h, apart))
  expect_rows(
    a1_and_a2_from_day_1 + interrupted_once(state, 5 * day, length),
    w_then_c(each(marked, "")),
    expected,
  )
}

test "the count in a wide bike's place starts once its other space has read empty" {
  expect_rows(
    a1_and_a2_from_day_1 + interrupted_once(:empty, 5 * day, 20s) + [("A2", 20 * day, State.empty)],
    w_then_c(marked) + [scan_item("c", "A1", 21 * day)],
    ["A1 OVERDUE c 39d 0h to 56d 0h"],
  )
}
