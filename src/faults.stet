// The signs that a sensor needs a technician.
import ./racks { Rack, Run }
import ./scans { Scan }
import ./seals
import ./space { Occupied }
import ./stay { Rules }
import ./timeline { Span, Window }
import ./wide

// A healthy sensor flickers now and then, as bikes beside it are pushed in and pulled out.
const suspect_flickers_a_day = 20

// One change of bike with only a flicker may be a quick swap.
const suspect_swaps = 2

pub type Fault =
  | offline(since: Moment)
  | missed_bike(scanned_at: Moment)
  | stuck
  | flickering(times: Int)

// Returns the most telling fault of the sensor at `position`, which is in `run`.
pub fn fault_of(rack: Rack, run: Run, position: Int) -> Fault? {
  place = rack.spaces[position]
  (window, rules) = (rack.window, rack.rules)
  if offline_since(place.reported, window, rules) is some(since) { return :offline(since) }
  if place.missed_scan(rules) is some(moment) { return :missed_bike(moment) }
  if is_stuck(rack, run, position) { return :stuck }

  times = place.reported.count(span => is_recent_flicker(span, window, rules))
  if times >= suspect_flickers_a_day { :flickering(times) } else { none }
}

// A sensor isn't blamed for the time by which the server's records lag.
fn offline_since(spans: [Span], window: Window, rules: Rules) -> Moment? {
  last = try spans.last()
  is_out = last.state == :offline and window.recorded_until - last.start > rules.flicker
  if is_out { last.start } else { none }
}

// A blip over an empty space counts too.
fn is_recent_flicker(span: Span, window: Window, rules: Rules) -> Bool {
  span.length() <= rules.flicker and window.end - 24h < span.end < window.recorded_until
}

// ## Stuck sensors

// Whether the sensor shows any of the four signs in NOTES.md. Each looks only at the current
// occupancy, since a real empty period shows that the sensor works again.
pub fn is_stuck(rack: Rack, run: Run, position: Int) -> Bool {
  here = rack.spaces[position].occupied_now() else return false
  missed_two_swaps(here, rack.rules)
    or missed_a_trip(rack, position, here)
    or missed_a_seal_break(rack, here)
    or missed_a_move(rack, run, position, here)
}

// Whether the sticker changed twice from one scan to the next, with no gap in the readings for it.
fn missed_two_swaps(here: Occupied, rules: Rules) -> Bool {
  scanned = here.scans_around(rules)
  var swaps = 0
  for next in 1..scanned.size {
    (earlier, later) = (scanned[next - 1], scanned[next])
    if earlier.sticker != later.sticker and stayed_on(here, earlier, later, rules) { swaps += 1 }
  }

  swaps >= suspect_swaps
}

// Whether some bike was scanned here, then elsewhere and then here again, and the readings leave no
// gap for that. The bike may have gone since.
fn missed_a_trip(rack: Rack, position: Int, here: Occupied) -> Bool {
  scanned = here.scans_around(rack.rules)
  (some(first), some(last)) = (scanned.first(), scanned.last()) else return false
  Set.of(scanned.map(scan => scan.sticker[..])).any(sticker => {
    sightings = scans.during(rack.index.of_bike(sticker), first.at, last.at)
    var previous: Int? = none
    for next, later in sightings {
      if later.space != here.place.name { continue }
      if previous is some(earlier)
          and sightings[earlier + 1..next].any(scan => not wide.is_overhang(rack, position, scan))
          and stayed_on(here, sightings[earlier], later, rack.rules) {
        return true
      }

      previous = next
    }

    false
  })
}

// Whether some bike's seal was broken between two scans here that the readings leave no gap
// between. That bike may have gone since.
fn missed_a_seal_break(rack: Rack, here: Occupied) -> Bool {
  sealed = here.scans_around(rack.rules).filter(scan => scan.seal is not none)
  Set.of(sealed.map(scan => scan.sticker)).any(sticker => {
    sightings = scans.during(rack.index.of_bike(sticker), sealed[0].at, here.occupancy.end)
    seals.breaks(sightings.filter(scan => seals.is_check(scan))).any(one => {
      (some(intact), found) = (one.intact, one.found) else return false

      // Whatever ended the wearing in between needs no test. A sighting elsewhere makes a trip, and
      // another bike's scan here makes two changes of sticker.
      intact.space == here.place.name
        and found.space == here.place.name
        and stayed_on(here, intact, found, rack.rules)
    })
  })
}

// Whether there was no outage between two scans in a space, and no flickers that add up.
fn stayed_on(here: Occupied, earlier: Scan, later: Scan, rules: Rules) -> Bool {
  // By the clocks, the first scan may seem to be from before the sensor came on.
  since = max(earlier.at, here.occupancy.start else earlier.at)
  timeline.gaps(timeline.between(here.place.spans, since, later.at), rules.flicker).is_empty()
}

// Whether a bike came or left during one occupied reading, without the sensor so much as
// flickering. Either two bikes were scanned here, or one was also scanned elsewhere.
fn missed_a_move(rack: Rack, run: Run, position: Int, here: Occupied) -> Bool {
  flicker = rack.rules.flicker
  here.place.spans.any(span => {
    if span.state != :occupied or not here.occupancy.includes(span.start) { return false }

    // The clocks may differ a little, so a scan here may seem to be from before the bike came, and
    // one on its way in may seem to be from after.
    earliest = if span.start == here.occupancy.start { span.start - flicker } else { span.start }
    scanned = scans.during(here.place.scans, earliest, span.end)
    first = scanned.first() else return false
    parked_by = min(first.at, span.start + flicker)
    sightings = scans.during(rack.index.of_bike(first.sticker), parked_by, span.end)
    scanned.any(scan => scan.sticker != first.sticker)
      or sightings.any(sighting => shows_a_move(rack, run, position, first, sighting))
  })
}

// Whether `sighting` puts a bike somewhere else than `own` does, which is its scan at `position`.
fn shows_a_move(rack: Rack, run: Run, position: Int, own: Scan, sighting: Scan) -> Bool {
  if sighting.space == rack.spaces[position].name { return false }

  // Any space outside the bike's row is somewhere else.
  in_row = rack.spaces_in(run).first_where(place => place.name == sighting.space) else return true

  // So is one that only filled again after both scans, if the bike wasn't covering it at the time.
  // Its joining the row doesn't take back what they had already shown.
  joined_later = in_row.current?.start is some(since) and max(own.at, sighting.at) < since
  joined_later and not wide.is_overhang(rack, position, sighting)
}
