// The signs that a sensor needs a technician.
import ./scans { ScanIndex }
import ./space { Occupancy, Space }
import ./stay { Rules }
import ./timeline { Span, Window }

// A healthy sensor flickers now and then, as bikes beside it are pushed in and pulled out.
const suspect_flickers_a_day = 20

// One change of bike with only a flicker may be a quick swap.
const suspect_swaps = 2

pub type Fault =
  | offline(since: Moment)
  | missed_bike(scanned_at: Moment)
  | stuck
  | flickering(times: Int)

// Returns a sensor's most telling fault. `covers` is the spaces that the bike there stands in.
pub fn fault_of(
  place: Space,
  covers: [Text],
  index: ScanIndex,
  window: Window,
  rules: Rules,
) -> Fault? {
  if offline_since(place.reported, window, rules) is some(since) { return :offline(since) }
  if place.missed_scan(rules) is some(moment) { return :missed_bike(moment) }
  if is_stuck(place, covers, index, rules) { return :stuck }

  times = place.reported.count(span => is_recent_flicker(span, window, rules))
  if times >= suspect_flickers_a_day { :flickering(times) } else { none }
}

// A sensor isn't blamed for the time by which the server's records lag.
fn offline_since(spans: [Span], window: Window, rules: Rules) -> Moment? {
  last = try spans.last()
  is_out = last.state == :offline and window.recorded_until - last.start > rules.flicker
  if is_out { last.start } else { none }
}

// Whether the scans show that a bike came or left without the sensor so much as flickering, or that
// bikes keep changing with no more than a flicker. Only a real empty period shows that it works
// again.
pub fn is_stuck(place: Space, covers: [Text], index: ScanIndex, rules: Rules) -> Bool {
  occupancy = place.current else return false
  if swaps_in(place, occupancy, rules) >= suspect_swaps { return true }

  place.spans.any(span => {
    if span.state != :occupied or not occupancy.includes(span.start) { return false }

    // The clocks may differ a little, so a scan here may seem to be from before the bike came, and
    // one on its way in may seem to be from after.
    earliest = if span.start == occupancy.start { span.start - rules.flicker } else { span.start }
    here = scans.during(place.scans, earliest, span.end)
    first = here.first() else return false
    parked_by = min(first.at, span.start + rules.flicker)
    sightings = scans.during(index.of_bike(first.sticker), parked_by, span.end)
    here.any(scan => scan.sticker != first.sticker)
      or sightings.any(scan => not covers.has(scan.space))
  })
}

// Counts the changes of sticker from one scan to the next that the sensor's readings leave no gap
// for.
fn swaps_in(place: Space, occupancy: Occupancy, rules: Rules) -> Int {
  here = place.scans_around(occupancy, rules)
  var swaps = 0
  for next in 1..here.size {
    (earlier, later) = (here[next - 1], here[next])
    if earlier.sticker == later.sticker { continue }

    // By the clocks, the first scan may seem to be from before the sensor came on.
    since = max(earlier.at, occupancy.start else earlier.at)
    readings = timeline.between(place.spans, since, later.at)
    if timeline.gaps(readings, rules.flicker).is_empty() { swaps += 1 }
  }

  swaps
}

// A blip over an empty space counts too.
fn is_recent_flicker(span: Span, window: Window, rules: Rules) -> Bool {
  span.length() <= rules.flicker and window.end - 24h < span.end < window.recorded_until
}
