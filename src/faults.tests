// Draws the history of one space, which has a scan every day, and checks it against the signs of a
// stuck sensor.
import ./helpers { at, broken, day, scan_of, sealed, usual_rules }
import ./scenes { Scene }
import ./timeline { State }

type Sticker = a | b | c

// What the sensor did between two scans. A burst is two breaks with a blip between them.
type Break = unbroken | flicker | brief_outage | short_burst | long_burst | outage | real_empty

table readings_of(kind: Break) -> List<(State, Duration)> {
  :unbroken     => []
  :flicker      => [(:empty, 2m)]
  :brief_outage => [(:offline, 2m)]
  :short_burst  => [(:empty, 1m), (:occupied, 10s), (:offline, 1m)]
  :long_burst   => [(:empty, 1m), (:occupied, 10s), (:empty, 61s)]
  :outage       => [(:offline, 121s)]
  :real_empty   => [(:empty, 121s)]
}

// Surveys the scene at the end of a day, with a limit that any proved stay exceeds.
fn expect_stuck_after(today: Int, edit scene: Scene, should_be_stuck: Bool) {
  scene.now = at(day * (today + 1))
  findings = scene.findings(0s)
  expect findings.has(:sensor("A1", :stuck)) == should_be_stuck
  expect findings[0] is :bike(bike) and (bike.stay.shortest == 0s) == should_be_stuck
}

test "a sensor is distrusted exactly when bikes changed on it unnoticed, or twice in flickers" (
  days: List<(Break, Sticker)>,
) {
  var scene = Scene.one_space()
  var swaps = 0, was_unnoticed = false
  for today, (kind, sticker) in days {
    scene.interrupt("A1", day * today + 1h, readings_of(kind))
    scene.scans.push(scan_of(sticker.name, "A1", day * today + 12h))

    is_new = today > 0 and days[today - 1].1 != sticker
    match kind {
      :unbroken => if is_new { was_unnoticed = true }
      :flicker | :brief_outage | :short_burst => if is_new { swaps += 1 }
      :long_burst | :outage => {}
      :real_empty => {
        swaps = 0
        was_unnoticed = false
      }
    }

    expect_stuck_after(today, edit scene, should_be_stuck: was_unnoticed or swaps >= 2)
  }
}

// Each day's scan is of the first sticker. Before it, a round may find the second in the street,
// with a flicker on each side, so that no one reading shows the trip.
fn check_trips(days: [(Break, Sticker, Sticker?)]) {
  var scene = Scene.one_space()

  // The bikes that were scanned here, and then away, since the readings last left a gap.
  var seen_here = Set<Sticker>(), went_away = Set<Sticker>()
  var swaps = 0, has_come_back = false
  for today, (kind, sticker, away) in days {
    scene.interrupt("A1", day * today + 1h, readings_of(kind))
    scene.interrupt("A1", day * today + 2h, readings_of(:flicker))
    if kind is :long_burst | :outage | :real_empty {
      seen_here = Set()
      went_away = Set()
    }

    if kind == :real_empty {
      swaps = 0
      has_come_back = false
    }

    if away is some(other) {
      scene.scans.push(scan_of(other.name, "street", day * today + 3h))
      if seen_here.has(other) { went_away.add(other) }
    }

    scene.interrupt("A1", day * today + 4h, readings_of(:flicker))
    scene.scans.push(scan_of(sticker.name, "A1", day * today + 12h))
    if seen_here.size > 0 and days[today - 1].1 != sticker { swaps += 1 }
    if went_away.has(sticker) { has_come_back = true }
    seen_here.add(sticker)

    expect_stuck_after(today, edit scene, should_be_stuck: has_come_back or swaps >= 2)
  }
}

test "a flickering sensor is distrusted exactly when it missed any bike's trip, or two changes" (
  days: List<(Break, Sticker, Sticker?)>,
) {
  check_trips(days)
}

test "that's so with any break during a trip, and any before the next bike comes" {
  check_trips([(:unbroken, :a, none), (each(Break.all), :a, :a), (each(Break.all), :b, none)])
}

// A bike is sealed on day 1, and its seal is found broken on day 3.
fn is_stuck_after_a_break(start: Duration, kind: Break) -> Bool {
  var scene = Scene.one_space()
  scene.interrupt("A1", start, readings_of(kind))
  scene.scans = [sealed(scan_of("a", "A1", day), "S1"), broken(scan_of("a", "A1", 3 * day))]
  scene.now = at(9 * day)
  scene.findings(0s).has(:sensor("A1", :stuck))
}

test "a broken seal shows a stuck sensor unless the readings leave a gap for the trip" {
  kind = each(Break.all)
  expect is_stuck_after_a_break(2 * day, kind)
    == (kind is :unbroken | :flicker | :brief_outage | :short_burst)

  // A gap at another time excuses nothing, but a later empty period shows that the sensor works.
  expect is_stuck_after_a_break(1h, kind)
  expect is_stuck_after_a_break(4 * day, kind) == (kind != :real_empty)
}
