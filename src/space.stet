// One space in a rack: its sensor's readings joined to the scans that were made there.
import ./stay { Rules, Scan }
import ./timeline { Span }

pub type Space {
  pub readonly name: Text,
  pub readonly spans: List<Span>,
  pub readonly scans: List<Scan>,    // oldest first
  pub readonly current: Occupancy?,  // none if the space stands empty
}

// The time between two real empty periods. A bike was there, or may have been.
pub data Occupancy {
  start: Moment?,  // none if it began before the records do
  end: Moment,
}

pub fn Occupancy.includes(self, moment: Moment) -> Bool { (@start else moment) <= moment <= @end }

// The scans have to be oldest first.
pub fn Space.new(name: Str, take spans: List<Span>, take scans: List<Scan>, rules: Rules) -> Space {
  current = if spans.last() is some(last) and not last.is_real_empty(rules.flicker) {
    emptied = spans.last_where(span => span.is_real_empty(rules.flicker))
    some(Occupancy { start: emptied?.end, end: last.end })
  } else {
    none
  }

  Space { name, spans, scans, current }
}

// Returns the last scan made here, unless the space has stood empty since.
pub fn Space.current_scan(self) -> read Scan? {
  scan = try @scans.last()
  if (try @current).includes(scan.at) { scan } else { none }
}

// Whether the sensor has noticed anything since the space last stood empty.
pub fn Space.is_tripped(self) -> Bool {
  occupancy = @current else return false
  @spans.any(span => span.state == :occupied and occupancy.includes(span.start))
}
