// Draws the history of one space, which has a scan every day, and checks it against the signs of a
// stuck sensor.
import ./helpers { at, broken, day, scan_of, sealed, usual_rules }
import ./scans { Scan }
import ./survey { Aisle, Finding, Records }
import ./timeline { Change, State }

type Sticker = a | b | c

// What the sensor did between two scans. A burst is two breaks with a blip between them.
type Break = unbroken | flicker | brief_outage | short_burst | long_burst | outage | real_empty

table readings_of(kind: Break) -> List<(State, Duration)> {
  :unbroken     => []
  :flicker      => [(:empty, 2m)]
  :brief_outage => [(:offline, 2m)]
  :short_burst  => [(:empty, 1m), (:occupied, 10s), (:offline, 1m)]
  :long_burst   => [(:empty, 1m), (:occupied, 10s), (:empty, 61s)]
  :outage       => [(:offline, 121s)]
  :real_empty   => [(:empty, 121s)]
}

// Surveys A1, which reads occupied from day 0, with a limit that any proved stay exceeds.
fn findings_for(breaks: [(Duration, Break)], scanned: [Scan], end: Duration) -> List<Finding> {
  var changes: List<Change> = [Change { at: at(0s), state: :occupied }]
  for (start, kind) in breaks {
    var offset = start
    for (state, length) in readings_of(kind) {
      changes.push(Change { at: at(offset), state })
      offset += length
    }

    changes.push(Change { at: at(offset), state: :occupied })
  }

  records = Records {
    window: Window { start: at(0s), recorded_until: at(end), end: at(end) },
    aisles: [Aisle { name: "A", racks: [["A1"]] }],
    changes: Map.of_pairs([("A1", changes)]),
    scans: scanned,
  }

  survey.survey(records, Rules { ..usual_rules, limit: 0s }).flat_map(aisle => aisle.findings)
}

test "a sensor is distrusted exactly when bikes changed on it unnoticed, or twice in flickers" (
  days: List<(Break, Sticker)>,
) {
  var breaks = List<(Duration, Break)>(), scanned = List<Scan>()
  var swaps = 0, was_unnoticed = false
  for today, (kind, sticker) in days {
    breaks.push((day * today + 1h, kind))
    scanned.push(scan_of(sticker.name, "A1", day * today + 12h))

    is_new = today > 0 and days[today - 1].1 != sticker
    match kind {
      :unbroken => if is_new { was_unnoticed = true }
      :flicker | :brief_outage | :short_burst => if is_new { swaps += 1 }
      :long_burst | :outage => {}
      :real_empty => {
        swaps = 0
        was_unnoticed = false
      }
    }

    findings = findings_for(breaks, scanned, day * (today + 1))
    should_be_stuck = was_unnoticed or swaps >= 2
    expect findings.has(:sensor("A1", :stuck)) == should_be_stuck
    expect findings[0] is :bike(bike) and (bike.stay.shortest == 0s) == should_be_stuck
  }
}

// Each day's scan is of the first sticker. Before it, a round may find the second in the street,
// with a flicker on each side, so that no one reading shows the trip.
fn check_trips(days: [(Break, Sticker, Sticker?)]) {
  var breaks = List<(Duration, Break)>(), scanned = List<Scan>()

  // The bikes that were scanned here, and then away, since the readings last left a gap.
  var seen_here = Set<Sticker>(), went_away = Set<Sticker>()
  var swaps = 0, has_come_back = false
  for today, (kind, sticker, away) in days {
    breaks.extend([(day * today + 1h, kind), (day * today + 2h, :flicker)])
    if kind is :long_burst | :outage | :real_empty {
      seen_here = Set()
      went_away = Set()
    }

    if kind == :real_empty {
      swaps = 0
      has_come_back = false
    }

    if away is some(other) {
      scanned.push(scan_of(other.name, "street", day * today + 3h))
      if seen_here.has(other) { went_away.add(other) }
    }

    breaks.push((day * today + 4h, :flicker))
    scanned.push(scan_of(sticker.name, "A1", day * today + 12h))
    if seen_here.size > 0 and days[today - 1].1 != sticker { swaps += 1 }
    if went_away.has(sticker) { has_come_back = true }
    seen_here.add(sticker)

    findings = findings_for(breaks, scanned, day * (today + 1))
    should_be_stuck = has_come_back or swaps >= 2
    expect findings.has(:sensor("A1", :stuck)) == should_be_stuck
    expect findings[0] is :bike(bike) and (bike.stay.shortest == 0s) == should_be_stuck
  }
}

test "a flickering sensor is distrusted exactly when it missed any bike's trip, or two changes" (
  days: List<(Break, Sticker, Sticker?)>,
) {
  check_trips(days)
}

test "that's so with any break during a trip, and any before the next bike comes" {
  check_trips([(:unbroken, :a, none), (each(Break.all), :a, :a), (each(Break.all), :b, none)])
}

test "a broken seal shows a stuck sensor unless the readings leave a gap for the trip" {
  kind = each(Break.all)
  scanned = [sealed(scan_of("a", "A1", day), "S1"), broken(scan_of("a", "A1", 3 * day))]
  expect findings_for([(2 * day, kind)], scanned, 9 * day).has(:sensor("A1", :stuck))
    == (kind is :unbroken | :flicker | :brief_outage | :short_burst)

  // A gap at another time excuses nothing, but a later empty period shows that the sensor works.
  expect findings_for([(1h, kind)], scanned, 9 * day).has(:sensor("A1", :stuck))
  expect findings_for([(4 * day, kind)], scanned, 9 * day).has(:sensor("A1", :stuck))
    == (kind != :real_empty)
}
