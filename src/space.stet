// One space in a rack: its sensor's readings joined to the scans that were made there.
part proofs/space

import ./scans { Scan, ScanIndex }
import ./stay { Cover, Rules }
import ./timeline { Span }

pub type Space {
  pub readonly name: Text,
  pub readonly reported: List<Span>,  // what the sensor said
  pub readonly spans: List<Span>,     // the same, with an outage for each empty span that's false
  pub readonly outages: List<Span>,   // the offline ones that are more than a flicker
  pub readonly scans: List<Scan>,     // oldest first
  pub readonly occupancies: List<Occupancy>,
  pub readonly current: Occupancy?,  // none if the space stands empty
  pub readonly occupant: Text?,      // the sticker of the bike that's here, if a scan says
}

// The time between two real empty periods. A bike was there, or may have been.
pub data Occupancy {
  start: Moment?,   // none if it began before the records do
  settled: Moment,  // when the sensor first read steadily, by which time the bike had come
  end: Moment,
}

pub fn Occupancy.includes(self, moment: Moment) -> Bool { (@start else moment) <= moment <= @end }

// A space during one of its occupancies.
pub data Occupied { place: read Space, occupancy: Occupancy }

pub fn Occupied.was_tripped(self) -> Bool { @place.was_tripped_in(@occupancy) }

pub fn Occupied.scans_around(self, rules: Rules) -> [Scan] {
  from self

  @place.scans_around(@occupancy, rules)
}

pub fn Space.new(name: Str, take reported: List<Span>, index: ScanIndex, rules: Rules) -> Space {
  claim result.name == name and result.reported == old reported
  claim if every scan in index.in_space(name) { scan.space == name } { result.is_joined_to(index) }

  claim every since: Moment {
    if was_never_emptied_since(result.spans, since, rules) { result.has_stood_since(since) }
  }

  claim result.holds_its_last_scan(index)

  here = index.in_space(name)
  spans = without_false_empties(reported, here, rules)
  occupancies = occupancies_of(spans, rules)
  current = if occupancies.last() is some(last) and last.end == spans.last()?.end {
    some(last)
  } else {
    none
  }

  Space {
    name,
    reported,
    outages: outages_of(spans, rules),
    spans,
    scans: here,
    occupancies,
    current,
    occupant: occupant_of(here, current, index),
  }
}

// A sensor that read empty under a bike may have been blind since its last steady reading, and may
// be until its next. Otherwise a blip or an outage would make a real empty period of the rest.
fn without_false_empties(reported: [Span], scans_here: [Scan], rules: Rules) -> List<Span> {
  claim differs_only_in_empties(result, reported)

  var spans = copy reported, first = 0, is_blind = false
  for index, span in reported {
    if span.is_steady(rules.flicker) {
      first = index + 1
      is_blind = false
    } else if is_blind or is_refuted(span, scans_here, rules) {
      for i in first..index + 1 {
        if spans[i].state == :empty { spans[i].state = :offline }
      }

      first = index + 1
      is_blind = true
    }
  }

  spans
}

// Returns the offline spans, except those that are smoothed over between two steady readings.
fn outages_of(spans: [Span], rules: Rules) -> List<Span> {
  var found = List<Span>()
  for part in spans.split_where(span => span.is_steady(rules.flicker)) {
    offline = part.filter(span => span.state == :offline)
    if not offline.is_empty() and not timeline.gaps(part, rules.flicker).is_empty() {
      found.append(offline)
    }
  }

  found
}

fn occupancies_of(spans: [Span], rules: Rules) -> List<Occupancy> {
  claim every since: Moment {
    if was_never_emptied_since(spans, since, rules) {
      result.last() is some(last)
        and last.end == spans[spans.size - 1].end
        and (last.start else since) <= since
    }
  }

  var found = List<Occupancy>()
  parts = spans.split_where(span => span.is_real_empty(rules.flicker))
  proof last_part_is_the_tail(spans, rules.flicker)
  for number, part in parts {
    invariant if number > 0 and parts[number - 1].size > 0 {
      found.last() is some(occupancy)
        and occupancy.end == parts[number - 1].last()?.end
        and occupancy.start
          == if parts[number - 1][0] == spans.first() {
            none
          } else {
            some(parts[number - 1][0].start)
          }
    }

    (some(first), some(last)) = (part.first(), part.last()) else continue
    start = if first == spans[0] { none } else { some(first.start) }
    settled = part.first_where(span => span.is_steady(rules.flicker))?.start else last.end
    found.push(Occupancy { start, settled, end: last.end })
  }

  found
}

// A bike is only ever placed where its latest scan was made, which keeps it from being listed
// twice.
fn occupant_of(scans_here: [Scan], current: Occupancy?, index: ScanIndex) -> Text? {
  scan = try scans_here.last()
  latest = try index.of_bike(scan.sticker).last()
  if latest.space == scan.space and (try current).includes(scan.at) { scan.sticker } else { none }
}

// Whether the sensor read empty while a bike was scanned there. A scan that's less than a flicker
// from either end doesn't count, since the two servers' clocks may differ a little.
fn is_refuted(span: Span, scans_here: [Scan], rules: Rules) -> Bool {
  span.state == :empty
    and not scans.during(scans_here, span.start + rules.flicker, span.end - rules.flicker)
      .is_empty()
}

// Returns the time of the last scan here, if the sensor didn't notice that bike.
pub fn Space.missed_scan(self, rules: Rules) -> Moment? {
  latest = @scans.last_items(1)
  if @reported.any(span => is_refuted(span, latest, rules)) { latest[0].at } else { none }
}

pub fn Space.during(self, occupancy: Occupancy) -> Occupied { Occupied { place: self, occupancy } }

// Returns none if the space stands empty.
pub fn Space.occupied_now(self) -> Occupied? { Occupied { place: self, occupancy: try @current } }

// Returns this space as one that a bike stands in now.
pub fn Space.cover(self) -> Cover { Cover { space: @name, since: @current?.start } }

pub fn Space.scans_in(self, occupancy: Occupancy) -> [Scan] {
  from self

  first = @scans.first() else return []
  scans.during(@scans, occupancy.start else first.at, occupancy.end)
}

// Returns the scans here that may have been made during an occupancy, since the two servers' clocks
// may differ a little. Those that are just outside it can cast doubt, though they prove nothing.
pub fn Space.scans_around(self, occupancy: Occupancy, rules: Rules) -> [Scan] {
  from self

  first = @scans.first() else return []
  start = occupancy.start else first.at
  scans.during(@scans, start - rules.flicker, occupancy.end + rules.flicker)
}

// Returns the occupancies that a scan may have been made during.
pub fn Space.occupancies_around(self, scan: Scan, rules: Rules) -> [Occupancy] {
  from self

  rest = @occupancies[@occupancies.partition_point(one => one.end < scan.at - rules.flicker)..]
  rest[..rest.partition_point(one => (one.start else scan.at) <= scan.at + rules.flicker)]
}

// Returns the occupant's first scan here, if it took the space over from another bike with no real
// empty period. Until then the other may have held the sensor on, while this one stood next door.
pub fn Space.taken_over_at(self) -> Moment? {
  here = @scans_in(try @current)
  previous = try here.find_last_where(scan => scan.sticker != @occupant)
  here.get(previous + 1)?.at
}

// Returns the sticker of the bike that was here at a moment in an occupancy, by the scans until
// then.
pub fn Space.occupant_at(self, occupancy: Occupancy, moment: Moment, index: ScanIndex) -> Text? {
  here = @scans_in(occupancy)
  scan = try here[..here.partition_point(scan => scan.at <= moment)].last()
  latest = try scans.during(index.of_bike(scan.sticker), scan.at, moment).last()
  if latest.space == scan.space { scan.sticker } else { none }
}

// Whether the sensor has noticed anything since the space last stood empty.
pub fn Space.is_tripped(self) -> Bool { @was_tripped_in(@current else return false) }

fn Space.was_tripped_in(self, occupancy: Occupancy) -> Bool {
  @spans.any(span => span.state == :occupied and occupancy.includes(span.start))
}

// ## Terms for the claims

pub spec fn Space.is_where_last_scanned(self, index: ScanIndex) -> Bool {
  if @occupant is some(sticker) { index.last_space(sticker) == @name } else { true }
}

pub spec fn Space.is_joined_to(self, index: ScanIndex) -> Bool {
  @scans == index.in_space(@name)
    and differs_only_in_empties(@spans, @reported)
    and @is_where_last_scanned(index)
}

// Whether the spans are as reported, except that some empty ones may have become outages.
pub spec fn differs_only_in_empties(spans: [Span], reported: [Span]) -> Bool {
  spans.size == reported.size and every i in 0..spans.size {
    spans[i].start == reported[i].start
      and spans[i].end == reported[i].end
      and (spans[i].state == reported[i].state
        or (reported[i].state == :empty and spans[i].state == :offline))
  }
}

// Whether the spans follow each other to after `since`, and no real empty period ends after it.
pub spec fn was_never_emptied_since(spans: [Span], since: Moment, rules: Rules) -> Bool {
  spans.size > 0
    and spans[spans.size - 1].end > since
    and (every i in 1..spans.size { spans[i - 1].end == spans[i].start })
    and every span in spans {
      span.end <= since or span.state != :empty or span.end - span.start <= rules.flicker
    }
}

pub spec fn Space.has_stood_since(self, since: Moment) -> Bool {
  @current is some(occupancy)
    and occupancy.end == @spans.last()?.end
    and (occupancy.start else since) <= since
}

// Whether the bike that was last scanned here is the occupant, if it wasn't scanned elsewhere later
// and the space hasn't stood empty since.
pub spec fn Space.holds_its_last_scan(self, index: ScanIndex) -> Bool {
  scan = @scans.last() else return @occupant is none
  if index.of_bike(scan.sticker).last()?.space == scan.space
      and @current is some(occupancy)
      and occupancy.includes(scan.at) {
    @occupant == scan.sticker
  } else {
    @occupant is none
  }
}
