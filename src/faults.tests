// The signs that a sensor needs a technician, and what they mean for the bike on it.
import ./helpers { Reading, a1_from_day_1, at, broken, day, flicker_at, scan_of, sealed, wide_scan }
import ./scenes { Scene, listed }
import ./timeline { State }

// ## Sensors that are offline, miss a bike or flicker

test "an offline sensor is suspect, and the bike under it is doubtful" {
  expect listed(
    [
      ("A1", day, :occupied),
      ("A1", 29 * day, :offline),
      ("A3", day, :offline),
      ("A5", 30 * day - 2m, :offline),
    ],
    [scan_of("x", "A1", 2 * day)],
  ) == "A1 x outage, A1 offline, A3 offline"
}

test "a sensor that reads empty under a bike neither clears it nor proves it" {
  expect listed([], [scan_of("x", "A1", 2 * day), scan_of("x", "A1", 29 * day)])
    == "A1 x outage, A1 missed a bike"
}

test "a blip or an outage doesn't clear a bike that its sensor misses" {
  (state, length) = each((State.occupied, 9s), (State.offline, 1h))
  start = each(10, 25) * day
  expect listed(
    [("A1", start, state), ("A1", start + length, :empty)],
    [scan_of("x", "A1", 20 * day)],
  ) == "A1 x outage, A1 missed a bike"
}

test "a sensor that missed a bike is trusted again once it has read steadily" {
  expect listed(
    [("A1", 3 * day, :occupied), ("A1", 3 * day + 3m, :empty)],
    [scan_of("x", "A1", 2 * day)],
  ) == "A1 missed a bike"
}

test "twenty flickers in the last day make a sensor suspect, but don't save the bike" {
  times = each(19, 20)
  var changes: List<Reading> = [("A1", day, :occupied)]
  for hour in -5..=times {
    start = 29 * day + 1h * hour - 30m
    changes.extend([("A1", start, :empty), ("A1", start + 5s, :occupied)])
  }

  expect listed(changes, [scan_of("x", "A1", 2 * day)])
    == if times == 20 { "A1 x overdue, A1 flickered 20 times" } else { "A1 x overdue" }
}

// ## Stuck sensors that missed a move

test "a commuter on a stuck sensor is only doubtful" {
  giveaway = each(scan_of("y", "A1", 2 * day), scan_of("x", "street", 4 * day))
  expect listed(
    [("A1", day, :occupied), ("A1", 5 * day, :empty), ("A1", 5 * day + 1s, :occupied)],
    [giveaway, scan_of("x", "A1", 3 * day), scan_of("x", "A1", 6 * day)],
  ) == "A1 x stuck_sensor, A1 stuck"
}

test "a sensor that was on while a bike stood elsewhere, and didn't notice it come, is stuck" {
  scanned = [scan_of("x", "street", 4 * day), scan_of("x", "A1", 6 * day)]
  expected = "A1 x stuck_sensor, A1 stuck"
  expect listed([("A1", day, :occupied)], scanned) == expected

  // It makes no difference that the bike left in a flicker or an outage.
  (state, length) = each((State.empty, 5s), (State.offline, 1h))
  expect listed(
    [("A1", day, :occupied), ("A1", 3 * day, state), ("A1", 3 * day + length, :occupied)],
    scanned + [scan_of("x", "A1", 2 * day)],
  ) == expected
}

test "a scan just before the sensor came on still shows that it's stuck" {
  expect listed(
    [("A1", day, :occupied)],
    [scan_of("y", "A1", day - 1m), scan_of("x", "A1", 2 * day)],
  ) == "A1 x stuck_sensor, A1 stuck"
}

test "a sighting elsewhere just after the sensor came on is put down to the clocks" {
  expect listed(
    [("A1", day, :occupied)],
    [scan_of("x", "street", day + 1m), scan_of("x", "A1", 2 * day)],
  ) == "A1 x overdue"
}

test "a sensor isn't blamed for being on before a wide bike was first scanned in its space" {
  expect listed(
    [
      ("A1", day, :occupied),
      ("A2", day + 1h, :occupied),
      ("A1", 5 * day, :empty),
      ("A1", 5 * day + 5m, :occupied),
    ],
    [scan_of("w", "A1", 2 * day), scan_of("w", "A1", 6 * day), scan_of("w", "A2", 6 * day + 9s)],
  ) == "A1+A2 w overdue"
}

test "a stuck sensor is trusted again once it has read empty" {
  expect listed(
    [("A1", day, :occupied), ("A1", 5 * day, :empty), ("A1", 6 * day, :occupied)],
    [scan_of("y", "A1", 2 * day), scan_of("x", "A1", 3 * day), scan_of("x", "A1", 7 * day)],
  ) == "A1 x overdue"
}

// ## Stuck sensors that missed two swaps

// Lists A1, which comes on on day 1 and flickers on day 10, where "c" is scanned on day 12.
fn after_two_changes(more: [(Duration, State)], a_at: Duration, b_at: Duration) -> Text {
  readings: List<(Duration, State)> = [
    (day, :occupied),
    (10 * day, :empty),
    (10 * day + 9s, :occupied),
  ]
  listed((readings + more).map(((offset, state)) => ("A1", offset, state)), [
    scan_of("a", "A1", a_at),
    scan_of("b", "A1", b_at),
    scan_of("c", "A1", 12 * day),
  ])
}

test "a change of bike counts from a scan just before the sensor came on" {
  flicker: List<(Duration, State)> = [(5 * day, :empty), (5 * day + 9s, :occupied)]
  expect after_two_changes(flicker, day - 1m, 7 * day) == "A1 c stuck_sensor, A1 stuck"
  expect after_two_changes(flicker, day - 3m, 7 * day) == "A1 c overdue"
}

test "a change of bike doesn't count if either scan was made during an outage" {
  (a_at, b_at) =
    each((2 * day, 5 * day + 1s), (6 * day - 1s, 7 * day), (5 * day + 1s, 5 * day + 2s))
  expect after_two_changes([(5 * day, :offline), (6 * day, :occupied)], a_at, b_at)
    == "A1 c overdue"
}

test "only the flickers between its two scans excuse a change of bike" {
  burst: List<(Duration, State)> = [
    (5 * day, :empty),
    (5 * day + 90s, :occupied),
    (5 * day + 100s, :empty),
    (5 * day + 190s, :occupied),
  ]
  (a_at, b_at) = each((2 * day, 5 * day + 95s), (5 * day + 95s, 7 * day))
  expect after_two_changes(burst, a_at, b_at) == "A1 c stuck_sensor, A1 stuck"
}

// ## Stuck sensors that missed a seal's break

test "a sensor that missed a seal's break is still distrusted under the next bike" {
  (last, expected) = each(
    (broken(scan_of("c", "A1", 4 * day)), "A1 x stuck_sensor, A1 stuck"),
    (sealed(scan_of("c", "A1", 4 * day), "S1"), "A1 x overdue"),
  )
  first = sealed(scan_of("c", "A1", each(2 * day, day - 1m)), "S1")
  next = sealed(scan_of("x", "A1", 6 * day), "S2")
  expect listed(a1_from_day_1 + flicker_at("A1", 5 * day), [first, last, next]) == expected
}

test "a break doesn't blame the sensor if the bike no longer wore a seal" {
  readings = a1_from_day_1 + flicker_at("A1", 3 * day) + flicker_at("A1", 5 * day)
  found = broken(scan_of("x", "A1", 6 * day))
  expect listed(readings, [scan_of("x", "A1", 2 * day), found]) == "A1 x overdue"

  // A sighting elsewhere ends the wearing too, but that trip shows the sensor to be stuck.
  first = sealed(scan_of("x", "A1", 2 * day), "S1")
  expect listed(readings, [first, scan_of("x", "street", 4 * day), found])
    == "A1 x stuck_sensor, A1 stuck"
}

test "a wide bike's break blames a sensor only if both scans were in its space" {
  both = a1_from_day_1 + [("A2", day, State.occupied)]
  (first, found) = (sealed(scan_of("w", "A1", 2 * day), "S1"), broken(scan_of("w", "A1", 6 * day)))
  beside = scan_of("w", "A2", 4 * day)
  expect listed(both, [first, beside, found]) == "A1+A2 w stuck_sensor, A1 stuck"
  expect listed(both, [first, sealed(beside, "S1"), found]) == "A1+A2 w overdue"
  expect listed(both, [first, broken(beside), found]) == "A1+A2 w overdue"

  // The scan beside it doesn't become a sighting elsewhere when that space empties.
  flickers = flicker_at("A1", 3 * day) + flicker_at("A1", 5 * day)
  expect listed(both + flickers + [("A2", 9 * day, State.empty)], [first, beside, found])
    == "A1 w stuck_sensor, A1 stuck"
}

// ## Drawn histories of one space, which has a scan every day

type Sticker = a | b | c

// What the sensor did between two scans. A burst is two flickers with a blip between them.
type Interruption =
  | nothing
  | flicker
  | brief_outage
  | short_burst
  | long_burst
  | outage
  | real_empty

table readings_of(kind: Interruption) -> List<(State, Duration)> {
  :nothing      => []
  :flicker      => [(:empty, 2m)]
  :brief_outage => [(:offline, 2m)]
  :short_burst  => [(:empty, 1m), (:occupied, 10s), (:offline, 1m)]
  :long_burst   => [(:empty, 1m), (:occupied, 10s), (:empty, 61s)]
  :outage       => [(:offline, 121s)]
  :real_empty   => [(:empty, 121s)]
}

// Surveys the scene at the end of a day, with a limit that any proved stay exceeds.
fn expect_stuck_after(today: Int, edit scene: Scene, should_be_stuck: Bool) {
  scene.now = at(day * (today + 1))
  findings = scene.findings(0s)
  expect findings.has(:sensor("A1", :stuck)) == should_be_stuck
  expect findings[0] is :bike(bike) and (bike.stay.shortest == 0s) == should_be_stuck
}

test "a sensor is distrusted exactly when bikes changed on it unnoticed, or twice in flickers" (
  days: List<(Interruption, Sticker)>,
) {
  var scene = Scene.one_space()
  var swaps = 0, was_unnoticed = false
  for today, (kind, sticker) in days {
    scene.interrupt("A1", day * today + 1h, readings_of(kind))
    scene.scans.push(scan_of(sticker.name, "A1", day * today + 12h))

    is_new = today > 0 and days[today - 1].1 != sticker
    match kind {
      :nothing => if is_new { was_unnoticed = true }
      :flicker | :brief_outage | :short_burst => if is_new { swaps += 1 }
      :long_burst | :outage => {}
      :real_empty => {
        swaps = 0
        was_unnoticed = false
      }
    }

    expect_stuck_after(today, edit scene, should_be_stuck: was_unnoticed or swaps >= 2)
  }
}

// Each day's scan is of the first sticker. Before it, a round may find the second in the street,
// with a flicker on each side, so that no one reading shows the trip.
fn check_trips(days: [(Interruption, Sticker, Sticker?)]) {
  var scene = Scene.one_space()

  // The bikes that were scanned here, and then away, since the readings last left a gap.
  var seen_here = Set<Sticker>(), went_away = Set<Sticker>()
  var swaps = 0, has_come_back = false
  for today, (kind, sticker, away) in days {
    scene.interrupt("A1", day * today + 1h, readings_of(kind))
    scene.interrupt("A1", day * today + 2h, readings_of(:flicker))
    if kind is :long_burst | :outage | :real_empty {
      seen_here = Set()
      went_away = Set()
    }

    if kind == :real_empty {
      swaps = 0
      has_come_back = false
    }

    if away is some(other) {
      scene.scans.push(scan_of(other.name, "street", day * today + 3h))
      if seen_here.has(other) { went_away.add(other) }
    }

    scene.interrupt("A1", day * today + 4h, readings_of(:flicker))
    scene.scans.push(scan_of(sticker.name, "A1", day * today + 12h))
    if seen_here.size > 0 and days[today - 1].1 != sticker { swaps += 1 }
    if went_away.has(sticker) { has_come_back = true }
    seen_here.add(sticker)

    expect_stuck_after(today, edit scene, should_be_stuck: has_come_back or swaps >= 2)
  }
}

test "a flickering sensor is distrusted exactly when it missed any bike's trip, or two changes" (
  days: List<(Interruption, Sticker, Sticker?)>,
) {
  check_trips(days)
}

test "that's so with any interruption during a trip, and any before the next bike comes" {
  check_trips([
    (:nothing, :a, none),
    (each(Interruption.all), :a, :a),
    (each(Interruption.all), :b, none),
  ])
}

// A bike is sealed on day 1, and its seal is found broken on day 3.
fn is_stuck_after_a_break(start: Duration, kind: Interruption) -> Bool {
  var scene = Scene.one_space()
  scene.interrupt("A1", start, readings_of(kind))
  scene.scans = [sealed(scan_of("a", "A1", day), "S1"), broken(scan_of("a", "A1", 3 * day))]
  scene.now = at(9 * day)
  scene.findings(0s).has(:sensor("A1", :stuck))
}

test "a broken seal shows a stuck sensor unless the readings leave a gap for the trip" {
  kind = each(Interruption.all)
  expect is_stuck_after_a_break(2 * day, kind)
    == (kind is :nothing | :flicker | :brief_outage | :short_burst)

  // A gap at another time excuses nothing, but a later empty period shows that the sensor works.
  expect is_stuck_after_a_break(1h, kind)
  expect is_stuck_after_a_break(4 * day, kind) == (kind != :real_empty)
}
