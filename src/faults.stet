// The signs that a sensor needs a technician.
import ./racks { Rack, Run }
import ./scans { Scan }
import ./seals
import ./space { Occupancy, Space }
import ./stay { Rules }
import ./timeline { Span, Window }
import ./wide

// A healthy sensor flickers now and then, as bikes beside it are pushed in and pulled out.
const suspect_flickers_a_day = 20

// One change of bike with only a flicker may be a quick swap.
const suspect_swaps = 2

pub type Fault =
  | offline(since: Moment)
  | missed_bike(scanned_at: Moment)
  | stuck
  | flickering(times: Int)

// Returns the most telling fault of the sensor at `position`, which is in `run`.
pub fn fault_of(rack: Rack, run: Run, position: Int) -> Fault? {
  place = rack.spaces[position]
  (window, rules) = (rack.window, rack.rules)
  if offline_since(place.reported, window, rules) is some(since) { return :offline(since) }
  if place.missed_scan(rules) is some(moment) { return :missed_bike(moment) }
  if is_stuck(rack, run, position) { return :stuck }

  times = place.reported.count(span => is_recent_flicker(span, window, rules))
  if times >= suspect_flickers_a_day { :flickering(times) } else { none }
}

// A sensor isn't blamed for the time by which the server's records lag.
fn offline_since(spans: [Span], window: Window, rules: Rules) -> Moment? {
  last = try spans.last()
  is_out = last.state == :offline and window.recorded_until - last.start > rules.flicker
  if is_out { last.start } else { none }
}

// Whether the scans show that a bike came or left without the sensor so much as flickering, or that
// bikes keep changing, one made a trip or a seal was broken with no more than flickers. Only a real
// empty period shows that it works again.
pub fn is_stuck(rack: Rack, run: Run, position: Int) -> Bool {
  place = rack.spaces[position]
  rules = rack.rules
  occupancy = place.current else return false
  if swaps_in(place, occupancy, rules) >= suspect_swaps { return true }
  if missed_a_trip(rack, position, occupancy) { return true }
  if missed_a_seal_break(rack, place, occupancy) { return true }

  place.spans.any(span => {
    if span.state != :occupied or not occupancy.includes(span.start) { return false }

    // The clocks may differ a little, so a scan here may seem to be from before the bike came, and
    // one on its way in may seem to be from after.
    earliest = if span.start == occupancy.start { span.start - rules.flicker } else { span.start }
    here = scans.during(place.scans, earliest, span.end)
    first = here.first() else return false
    parked_by = min(first.at, span.start + rules.flicker)
    sightings = scans.during(rack.index.of_bike(first.sticker), parked_by, span.end)
    here.any(scan => scan.sticker != first.sticker) or sightings.any(scan => {
      other = rack.spaces_in(run).first_where(one => one.name == scan.space) else return true

      // A space's joining the row doesn't take back what the two scans had shown before then.
      scan.space != place.name
        and other.current?.start is some(since)
        and max(first.at, scan.at) < since
        and not wide.is_overhang(rack, position, scan)
    })
  })
}

// Counts the changes of sticker from one scan to the next that the sensor's readings leave no gap
// for.
fn swaps_in(place: Space, occupancy: Occupancy, rules: Rules) -> Int {
  here = place.scans_around(occupancy, rules)
  var swaps = 0
  for next in 1..here.size {
    (earlier, later) = (here[next - 1], here[next])
    if earlier.sticker != later.sticker and stayed_on(place, occupancy, earlier, later, rules) {
      swaps += 1
    }
  }

  swaps
}

// Whether some bike was scanned here, then elsewhere and then here again, and the readings leave no
// gap for that. The bike may have gone since.
fn missed_a_trip(rack: Rack, position: Int, occupancy: Occupancy) -> Bool {
  place = rack.spaces[position]
  rules = rack.rules
  here = place.scans_around(occupancy, rules)
  (some(first), some(last)) = (here.first(), here.last()) else return false
  Set.of(here.map(scan => scan.sticker[..])).any(sticker => {
    sightings = scans.during(rack.index.of_bike(sticker), first.at, last.at)
    var previous: Int? = none
    for next, later in sightings {
      if later.space != place.name { continue }
      if previous is some(earlier)
          and sightings[earlier + 1..next].any(scan => not wide.is_overhang(rack, position, scan))
          and stayed_on(place, occupancy, sightings[earlier], later, rules) {
        return true
      }

      previous = next
    }

    false
  })
}

// Whether some bike's seal was broken between two scans here that the readings leave no gap
// between. That bike may have gone since.
fn missed_a_seal_break(rack: Rack, place: Space, occupancy: Occupancy) -> Bool {
  rules = rack.rules
  sealed = place.scans_around(occupancy, rules).filter(scan => scan.seal is not none)
  Set.of(sealed.map(scan => scan.sticker)).any(sticker => {
    sightings = scans.during(rack.index.of_bike(sticker), sealed[0].at, occupancy.end)
    seals.breaks(sightings.filter(scan => seals.is_check(scan))).any(one => {
      (some(intact), found) = (one.intact, one.found) else return false

      // Whatever ended the wearing in between needs no test. A sighting elsewhere makes a trip, and
      // another bike's scan here makes two changes of sticker.
      intact.space == place.name
        and found.space == place.name
        and stayed_on(place, occupancy, intact, found, rules)
    })
  })
}

// Whether there was no outage between two scans in a space, and no flickers that add up.
fn stayed_on(place: Space, occupancy: Occupancy, earlier: Scan, later: Scan, rules: Rules) -> Bool {
  // By the clocks, the first scan may seem to be from before the sensor came on.
  since = max(earlier.at, occupancy.start else earlier.at)
  timeline.gaps(timeline.between(place.spans, since, later.at), rules.flicker).is_empty()
}

// A blip over an empty space counts too.
fn is_recent_flicker(span: Span, window: Window, rules: Rules) -> Bool {
  span.length() <= rules.flicker and window.end - 24h < span.end < window.recorded_until
}
