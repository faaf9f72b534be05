// Whole lists on day 60, for bikes that were given a new sticker.
import server/scenarios { Peers }
import ../helpers { Reading, a1_and_a2_from_day_1, a1_from_day_1, at, day, interrupted_once }
import ../main {
  Servers, a1_is_stuck, day_60, expect_rows, marked, printed_list, rows_of, scan_item, with_rack,
}
import ../timeline { State }

with scenarios
with Peers = Servers()

const x_then_y: List<Text> = [
  scan_item("x", "A1", 2 * day),
  scan_item("y", "A1", 40 * day, `"replaces": "x"`),
]

// ## What a bike keeps

test "a wreck keeps its count under a new sticker, and its sensor isn't blamed" {
  expect_rows(a1_from_day_1, x_then_y, ["A1 OVERDUE y 58d 0h to 59d 0h"])
}

test "the count goes on through another sticker, in whatever order the scans are sent" {
  scanned = x_then_y + [
    scan_item("y", "A1", 41 * day, `"replaces": "x"`),
    scan_item("z", "A1", 50 * day, `"replaces": "y"`),
    scan_item("z", "A1", 58 * day),
  ]
  expect_rows(a1_from_day_1, each(scanned, scanned.reversed()), ["A1 OVERDUE z 58d 0h to 59d 0h"])
}

test "a wreck isn't saved by a later scan of its old sticker, or by naming that late" {
  between = scan_item(each("x", "y"), "A1", each(39, 41) * day)
  expect_rows(a1_from_day_1, x_then_y + [between], ["A1 OVERDUE y 58d 0h to 59d 0h"])
}

test "a bike keeps its seal under a new sticker, so another number is a break" {
  (number, expected) = each(
    ("S1", "A1 OVERDUE y 58d 0h to 59d 0h tag it if seal S1 is intact"),
    ("S2", "A1 doubtful y 8d 0h to 50d 0h could have left while the sensor was out"),
  )
  last = scan_item("y", "A1", 52 * day, "\"replaces\": \"x\", \"seal\": \"{number}\"")
  expect_rows(
    interrupted_once(:offline, 50 * day, 5m),
    [scan_item("x", "A1", 2 * day), scan_item("x", "A1", 10 * day, `"seal": "S1"`), last],
    [expected],
  )
}

test "a bike keeps its wide mark under a new sticker" {
  expect_rows(
    a1_from_day_1 + [("A2", day + 1h, State.occupied)],
    [scan_item("x", "A1", 2 * day, marked), scan_item("y", "A1", 40 * day, `"replaces": "x"`)],
    ["A1+A2 OVERDUE y 58d 0h to 59d 0h"],
  )
}

test "a wide bike is one bike, though its old sticker was scanned in its other space" {
  expect_rows(
    a1_and_a2_from_day_1,
    [scan_item("x", "A2", 2 * day), scan_item("y", "A1", 40 * day, `"replaces": "x"`)],
    ["A1+A2 OVERDUE y 58d 0h to 59d 0h"],
  )
}

test "a wide bike with a new sticker still casts doubt on its neighbor" {
  expect_rows(
    [("A2", day, :occupied), ("A1", 5 * day, :occupied)],
    [
      scan_item("c", "A2", 2 * day),
      scan_item("x", "A1", 6 * day, marked),
      scan_item("y", "A1", 7 * day, `"replaces": "x"`),
    ],
    [
      "A1 OVERDUE y 54d 0h to 55d 0h",
      "A2 doubtful c 0d 0h to 59d 0h a wide neighbor may have held the sensor on",
    ],
  )
}

// ## What still restarts its count

test "a new sticker doesn't hide a sighting of the old one elsewhere, before it or after" {
  (away_on, stays) = each((20, "0d 0h to 40d 0h"), (45, "0d 0h to 15d 0h"))
  scanned = x_then_y + [scan_item("x", "street", away_on * day), scan_item("y", "A1", 58 * day)]
  with_rack(a1_from_day_1, scanned, 0s, () => {
    expect rows_of(printed_list("--at {day_60} --limit 14"))
      == ["A1 doubtful y {stays} the sensor may be stuck", a1_is_stuck]
  })
}

test "a new sticker doesn't carry the count over a real empty period" {
  expect_rows(interrupted_once(:empty, 30 * day, 5m), x_then_y, [
    "A1 doubtful y 20d 0h to 30d 0h not scanned here early enough",
  ])
}

test "a bike that moved and got a new sticker isn't listed under the old one too" {
  readings: List<Reading> = [("A3", day, :occupied), ("A1", 19 * day, :occupied)]
  expect_rows(
    readings,
    [scan_item("x", "A3", 2 * day), scan_item("y", "A1", 20 * day, `"replaces": "x"`)],
    [
      "A1 OVERDUE y 40d 0h to 41d 0h",
      "A3 doubtful ? 0d 0h to 58d 0h no scan says which bike this is",
      "A3 sensor stayed occupied when a bike came or left",
    ],
  )
}

// ## Which sticker is shown

test "of two stickers that replace the same one, the later is shown, though it's sent first" {
  expect_rows(
    a1_from_day_1,
    [
      scan_item("z", "A1", 50 * day, `"replaces": "x"`),
      scan_item("y", "A1", 40 * day, `"replaces": "x"`),
      scan_item("x", "A1", 2 * day),
    ],
    ["A1 OVERDUE z 58d 0h to 59d 0h"],
  )
}

test "a list for before the new sticker shows the old one" {
  with_rack(a1_from_day_1, x_then_y, 0s, () => {
    expect rows_of(printed_list("--at {at(35 * day)}")) == ["A1 OVERDUE x 33d 0h to 34d 0h"]
  })
}

// ## A `replaces` that says nothing

test "a scan that replaces an unknown sticker starts a count like any other" {
  expect_rows(
    a1_from_day_1,
    [scan_item("y", "A1", 20 * day, `"replaces": "q"`)],
    ["A1 OVERDUE y 40d 0h to 59d 0h"],
  )
}

test "a new sticker is a change of bike unless it names the old one exactly" {
  named = each(`"q"`, `"y"`, "null", `"X"`, `"x "`)
  expect_rows(
    a1_from_day_1,
    [x_then_y[0], scan_item("y", "A1", 40 * day, "\"replaces\": {named}")],
    ["A1 doubtful y 0d 0h to 58d 0h the sensor may be stuck", a1_is_stuck],
  )
}

test "a sticker that was only scanned before the history or after the list's time is unknown" {
  scanned = [
    scan_item("q", "A1", each(-25 * day, 61 * day)),
    scan_item("x", "A1", 2 * day, `"replaces": "q"`),
    scan_item("y", "A1", 40 * day, `"replaces": "q"`),
  ]
  expect_rows(a1_from_day_1, scanned, [
    "A1 doubtful y 0d 0h to 58d 0h the sensor may be stuck",
    a1_is_stuck,
  ])
}

test "a `replaces` from after the list's time says nothing, though the server sends it" {
  expect_rows(
    a1_from_day_1,
    [
      scan_item("x", "A1", 2 * day),
      scan_item("y", "A1", 40 * day),
      scan_item("y", "A1", 61 * day, `"replaces": "x"`),
    ],
    ["A1 doubtful y 0d 0h to 58d 0h the sensor may be stuck", a1_is_stuck],
  )
}
