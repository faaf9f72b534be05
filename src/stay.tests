import ./helpers { broken, day, scan_of, sealed, spans_lasting, usual_rules }
import ./timeline { State }

// Measures the bike "x" in space A1, at the end of the sensor's readings.
fn stay_of(readings: [(State, Duration)], scans: [Scan]) -> Stay {
  spans = spans_lasting(readings)
  covers = [Cover { space: "A1", since: none }]
  sightings = scans.filter(one => one.sticker == "x")
  scans_here = scans.filter(one => one.space == "A1")
  evidence = Evidence { sticker: "x", covers, sightings, overhangs: Set(), scans_here, spans }

  measure(evidence, [], usual_rules, spans[spans.size - 1].end)
}

test "the shortest stay runs from the first scan, and the longest from the arrival" {
  stay = stay_of(
    [(:empty, day), (:occupied, 20 * day)],
    [scan_of("x", "A1", 9 * day), scan_of("x", "A1", 3 * day)],
  )
  expect stay.shortest == 18 * day and stay.longest == 20 * day
  expect stay.verdict(usual_rules.limit) == :overdue
}

test "a stay of exactly the limit isn't overdue" {
  scans = [scan_of("x", "A1", day)]
  expect stay_of([(:empty, day), (:occupied, 14 * day)], scans).verdict(14 * day) == :within_limit
  expect stay_of([(:empty, day), (:occupied, 14 * day + 1us)], scans).verdict(14 * day) == :overdue
}

test "a real empty period restarts the count, and a flicker doesn't" {
  scans = [scan_of("x", "A1", 0s), scan_of("x", "A1", 19 * day)]
  left = stay_of([(:occupied, 18 * day - 3m), (:empty, 3m), (:occupied, 2 * day)], scans)
  expect left.shortest == day and left.longest == 2 * day

  stayed = stay_of([(:occupied, 18 * day - 2m), (:empty, 2m), (:occupied, 2 * day)], scans)
  expect stayed.shortest == 20 * day and stayed.longest is none
}

test "a sighting elsewhere, or another bike in the space, restarts the count" {
  interruption = each(scan_of("x", "B7", 17 * day), scan_of("y", "A1", 17 * day))
  stay = stay_of(
    [(:occupied, 20 * day)],
    [scan_of("x", "A1", day), interruption, scan_of("x", "A1", 19 * day)],
  )
  expect stay.shortest == day and stay.longest == 3 * day
}

test "two sightings at the same moment prove nothing" {
  expect stay_of(
    [(:occupied, 20 * day)],
    [scan_of("x", "B7", day), scan_of("x", "A1", day)],
  ).shortest == 0s
}

test "an outage restarts the shortest stay but not the longest" {
  readings: List<(State, Duration)> = [
    (:empty, day),
    (:occupied, 15 * day),
    (:offline, day),
    (:occupied, 4 * day),
  ]
  stay = stay_of(readings, [scan_of("x", "A1", 2 * day), scan_of("x", "A1", 18 * day)])
  expect stay == Stay { shortest: 3 * day, longest: 20 * day, doubt: :outage }
  expect stay.verdict(usual_rules.limit) == :doubtful
}

test "nothing is proved during an outage" {
  stay = stay_of([(:occupied, 20 * day), (:offline, 1h)], [scan_of("x", "A1", day)])
  expect stay == Stay { shortest: 0s, longest: none, doubt: :outage }
}

test "a bike that took over a space in a flicker doesn't inherit the count" {
  stay = stay_of(
    [(:occupied, 20 * day), (:empty, 30s), (:occupied, 2h)],
    [scan_of("x", "A1", 20 * day + 30s)],
  )
  expect stay == Stay { shortest: 2h, longest: none, doubt: :scanned_late }
}

// ## Seals

fn x_on(number: Int) -> Scan { scan_of("x", "A1", number * day) }

const from_day_1: List<(State, Duration)> = [(:empty, day), (:occupied, 29 * day)]

test "a break cuts the shortest stay there, and the longest where the seal was last intact" {
  found = each(broken(x_on(20)), sealed(x_on(20), "s1"), broken(sealed(x_on(20), "S1")))
  scans = [x_on(2), sealed(x_on(5), "S1"), sealed(x_on(10), "S1"), x_on(15), found]
  stay = stay_of(from_day_1, scans)
  expect stay.shortest == 10 * day and stay.longest == 20 * day
}

test "a break cuts only the shortest stay of a bike that wore no seal" {
  stay = stay_of(from_day_1, [x_on(2), broken(x_on(20))])
  expect stay == Stay { shortest: 10 * day, longest: 29 * day, doubt: :scanned_late }

  again = stay_of(from_day_1, [sealed(x_on(5), "S1"), broken(x_on(10)), broken(x_on(20))])
  expect again.shortest == 10 * day and again.longest == 25 * day
}

test "another number is no break once the wearing has ended" {
  (first, later) = (sealed(x_on(2), "S1"), [x_on(12), sealed(x_on(20), "S2")])
  ending = each(broken(x_on(12)), scan_of("x", "B7", 10 * day), scan_of("y", "A1", 10 * day))
  expect stay_of(from_day_1, [first, ending, later[0], later[1]]).shortest == 18 * day

  emptied: List<(State, Duration)> = [(:occupied, 9 * day), (:empty, day), (:occupied, 20 * day)]
  expect stay_of(emptied, [first, later[0], later[1]]).shortest == 18 * day
}

test "a seal that's scanned just before the sensor came on can be found broken" {
  (early, shortest) = each((2m, 10 * day), (2m + 1us, 28 * day))
  first = sealed(scan_of("x", "A1", day - early), "S1")
  stay = stay_of(from_day_1, [first, x_on(2), sealed(x_on(20), "S2")])
  expect stay.shortest == shortest and stay.longest == 29 * day
}

test "a seal is worn from its first scan since whatever last ended the wearing" {
  (between, days) = each(
    (x_on(10), 28),
    (broken(x_on(10)), 10),
    (sealed(x_on(10), "S2"), 10),
    (broken(sealed(x_on(10), "S1")), 20),
    (sealed(scan_of("x", "B7", 10 * day), "S1"), 10),
    (sealed(scan_of("y", "A1", 10 * day), "S1"), 10),
  )
  scans = [sealed(x_on(2), "S1"), between, sealed(x_on(20), "S1"), x_on(25)]
  expect stay_of(from_day_1, scans).seal == WornSeal { number: "S1", worn_for: days * day }
}

test "a seal isn't worn after a break, or if it was only scanned before the bike came" {
  first = sealed(x_on(2), "S1")
  expect stay_of(from_day_1, [first, broken(x_on(2))]).seal is none
  expect stay_of(from_day_1, [scan_of("x", "B7", 2 * day), first]).seal is none
  expect stay_of(from_day_1, [sealed(scan_of("x", "A1", day - 1us), "S1"), x_on(2)]).seal is none
  expect stay_of(from_day_1, [sealed(x_on(1), "S1")]).seal?.worn_for == 29 * day
}

// Returns the shortest stay on day 30 of a bike that's scanned on days 2 and 25, and with its seal
// on days 10 and 20. Its sensor reads occupied, but for `readings` from `start` on.
fn sealed_shortest(start: Duration, readings: [(State, Duration)]) -> Duration {
  var all: List<(State, Duration)> = [(:occupied, start)], end = start
  for (state, length) in readings {
    all.push((state, length))
    end += length
  }

  all.push((:occupied, 30 * day - end))
  stay_of(all, [x_on(2), sealed(x_on(10), "S1"), sealed(x_on(20), "S1"), x_on(25)]).shortest
}

test "the sealed period includes both of its scans, and no more" {
  (start, end, days) = each(
    (10 * day, 20 * day, 28),
    (10 * day - 1us, 20 * day, 20),
    (10 * day, 20 * day + 1us, 5),
    (5 * day, 6 * day, 20),
    (21 * day, 22 * day, 5),
  )
  expect sealed_shortest(start, [(:offline, end - start)]) == days * day
}

test "flickers that add up have to be within the sealed period together" {
  (start, days) =
    each((10 * day, 28), (10 * day - 95s, 20), (20 * day - 190s, 28), (20 * day - 95s, 5))
  expect sealed_shortest(start, [(:empty, 90s), (:occupied, 10s), (:empty, 90s)]) == days * day
}

test "a lone flicker at the first scan doesn't keep a seal from vouching for a later outage" {
  expect sealed_shortest(10 * day - 30s, [(:empty, 1m), (:occupied, day), (:offline, day)])
    == 28 * day
}

test "a seal that's scanned at the list's time doesn't vouch for an outage that hasn't ended" {
  stay = stay_of(
    [(:occupied, 29 * day), (:offline, day)],
    [sealed(x_on(2), "S1"), sealed(x_on(30), "S1")],
  )
  expect stay.shortest == 0s and stay.verdict(usual_rules.limit) == :check
}
