// One space in a rack: its sensor's readings joined to the scans that were made there.
import ./scans { Scan, ScanIndex }
import ./stay { Rules }
import ./timeline { Span }

pub type Space {
  pub readonly name: Text,
  pub readonly reported: List<Span>,  // what the sensor said
  pub readonly spans: List<Span>,     // the same, with an outage for each span that a scan refutes
  pub readonly scans: List<Scan>,     // oldest first
  pub readonly current: Occupancy?,   // none if the space stands empty
}

// The time between two real empty periods. A bike was there, or may have been.
pub data Occupancy {
  start: Moment?,  // none if it began before the records do
  end: Moment,
}

pub fn Occupancy.includes(self, moment: Moment) -> Bool { (@start else moment) <= moment <= @end }

pub fn Space.new(name: Str, take reported: List<Span>, index: ScanIndex, rules: Rules) -> Space {
  here = index.in_space(name)
  spans = reported.map(span => {
    if is_refuted(span, here, rules) { Span { ..span, state: :offline } } else { span }
  })

  current = if spans.last() is some(last) and not last.is_real_empty(rules.flicker) {
    emptied = spans.last_where(span => span.is_real_empty(rules.flicker))
    some(Occupancy { start: emptied?.end, end: last.end })
  } else {
    none
  }

  Space { name, reported, spans, scans: here, current }
}

// Whether the sensor read empty while a bike was scanned there. A scan within a flicker of either
// end doesn't count, since the two servers' clocks may differ a little.
fn is_refuted(span: Span, scans_here: [Scan], rules: Rules) -> Bool {
  span.state == :empty
    and not scans.during(scans_here, span.start + rules.flicker, span.end - rules.flicker)
      .is_empty()
}

// Returns the time of the last scan here, if the sensor didn't notice that bike.
pub fn Space.missed_scan(self, rules: Rules) -> Moment? {
  latest = @scans.last_items(1)
  if @reported.any(span => is_refuted(span, latest, rules)) { latest[0].at } else { none }
}

// Returns the last scan made here, unless the space has stood empty since.
pub fn Space.current_scan(self) -> read Scan? {
  scan = try @scans.last()
  if (try @current).includes(scan.at) { scan } else { none }
}

// Whether the sensor has noticed anything since the space last stood empty.
pub fn Space.is_tripped(self) -> Bool {
  occupancy = @current else return false
  @spans.any(span => span.state == :occupied and occupancy.includes(span.start))
}
