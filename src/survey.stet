// Walks the garage space by space, and works out what an attendant has to look at.
part survey_terms, proofs/survey

import ./doubts
import ./faults { Fault }
import ./racks { Rack, Run }
import ./scans { Scan, ScanIndex }
import ./seals { Seal }
import ./space { Space }
import ./stay { BlindSpot, Evidence, Rules, Stay }
import ./timeline { Change, Span, Window }
import ./wide

// Each rack names its spaces in order, so those that follow each other are neighbors.
pub data Aisle { name: Text, racks: List<List<Text>> }

// All that the two servers said.
pub data Records {
  window: Window,
  aisles: List<Aisle>,
  changes: Map<Text, List<Change>>,  // by space
  scans: List<Scan>,                 // each with its bike's newest sticker, and no break twice
}

pub data Bike {
  spaces: List<Text>,
  sticker: Text?,  // none if no scan says which bike it is
  stay: Stay,
}

pub type Finding = bike(Bike) | sensor(space: Text, Fault)

pub data AisleFindings { aisle: Text, findings: List<Finding> }

// Returns the findings in walking order, and leaves out the aisles that have none.
pub fn survey(records: Records, rules: Rules) -> List<AisleFindings> {
  proved require records.is_well_formed()

  // Each bike appears once, whether it's known by its sticker or only by its spaces.
  claim every sticker: Text {
    result.sum(aisle => rows_with_sticker(aisle.findings, sticker)) <= 1
  }

  claim every name: Text {
    result.sum(aisle => rows_with_space(aisle.findings, name)) <= 1
  }

  // No shortest stay reaches back past a sighting elsewhere, an empty period, a seal's break or an
  // outage that no seal vouches for.
  claim every aisle in result { are_borne_out(aisle.findings, records, rules) }

  // No bike that may be over the limit is left out.
  claim every name: Text {
    if times_named(records.aisles, name) > 0 { is_covered(result, name, records, rules) }
  }

  index = ScanIndex(records.scans)
  layout = records.aisles.flat_map(aisle => aisle.racks)
  known_wide = wide.known_wide(records.scans, layout, index, rules, name => records.spans_in(name))

  var walk = List<AisleFindings>()
  for aisle_number, aisle in records.aisles {
    invariant is_right_for_aisles(walk, records.aisles[..aisle_number], records, index, rules)

    var findings = List<Finding>()
    for rack_number, names in aisle.racks {
      invariant is_right_for_racks(findings, aisle.racks[..rack_number], records, index, rules)

      findings.append(survey_rack(names, records, index, known_wide, rules))
    }

    if not findings.is_empty() { walk.push(AisleFindings { aisle: aisle.name, findings }) }
  }

  walk
}

fn Records.spans_in(self, name: Str) -> List<Span> {
  timeline.spans_of(@changes.get(name) else [], @window)
}

fn survey_rack(
  names: [Text],
  records: Records,
  index: ScanIndex,
  known_wide: Set<Text>,
  rules: Rules,
) -> List<Finding> {
  proved require index.is_index_of(records.scans)
  proved require records.has_rack(names) and records.is_well_formed()
  claim is_right_for_spaces(result, names, records, index, rules)

  spaces = names.map(name => Space(name, records.spans_in(name), index, rules))

  prove spaces.size == names.size
  prove every i in 0..spaces.size {
    spaces[i].name == names[i] and spaces[i].is_where_last_scanned(index)
  }

  prove spaces.map(place => place.name) == names
  prove every place in spaces { is_view_of(place, records, index, rules) }

  rack = Rack { spaces, index, known_wide, window: records.window, rules }
  var findings = List<Finding>()
  runs = wide.runs(rack)
  for number, run in runs {
    invariant is_right_for_spaces(
      findings,
      names[..wide.run_start(runs, number)],
      records,
      index,
      rules,
    )

    prove names_of(run, rack) == names[run.first..run.end]
    prove records.has_neighbors(names_of(run, rack))
    findings.append(bikes_to_list(rack, run, records))

    for position in run.first..run.end {
      invariant is_right_for_spaces(findings, names[..run.end], records, index, rules)

      if faults.fault_of(rack, run, position) is some(fault) {
        findings.push(:sensor(rack.spaces[position].name, fault))
      }
    }
  }

  findings
}

// Returns the bike in a run that may be over the limit, and the one that should be sealed.
fn bikes_to_list(rack: Rack, run: Run, records: Records) -> List<Finding> {
  proved require is_rack_of(rack, records)
  proved require is_run_in(run, rack, records)
  proved require wide.has_one_occupant_at_most(rack.spaces, run.first, run.end)
  proved require records.is_well_formed()
  claim is_right_for_spaces(result, names_of(run, rack), records, rack.index, rack.rules)

  places = rack.spaces_in(run)
  rules = rack.rules
  prove every i in run.first..run.end {
    every since: Moment {
      if may_have_overstayed(records, rack.spaces[i].name, since, rules) {
        seems_to_have_stood(rack.spaces[i], since, records, rack.index, rules)
      }
    }
  } by {
    overstay_shows(rack.spaces[i], since, records, rack.index, rules)
  }

  prove every i in run.first..run.end {
    every j in run.first..run.end {
      i == j or rack.spaces[i].occupant is none or rack.spaces[j].occupant is none
    }
  }

  offset = places.find_where(place => place.occupant is not none)
    else return unscanned_rows(places, rules, rack.window.end)
  scanned = scanned_bike(rack, run, run.first + offset, records)
  if scanned.stay.verdict(rules.limit) != :within_limit { return [:bike(scanned)] }

  // A wide bike that came lately doesn't explain a sensor that has been on for longer.
  rows = unscanned_rows(places, rules, rack.window.end)

  // The `?` row leaves the occupant's own space free.
  prove every name: Text {
    rows_with_space(rows, name) + (if places[offset].name == name { 1 } else { 0 })
      <= places.count(place => place.name == name)
  }

  if scanned.stay.needs_seal(rules) { with_seal_row(rows, scanned, offset) } else { rows }
}

// Returns a `?` row for the spaces that have no occupant, if what's there may be over the limit.
fn unscanned_rows(places: [Space], rules: Rules, now: Moment) -> List<Finding> {
  bike = unscanned_bike(places, rules, now) else return []
  if bike.stay.verdict(rules.limit) == :within_limit { [] } else { [:bike(bike)] }
}

// Adds a bike to seal, which was last scanned in its space at `offset`. If there's a `?` row, that
// has all of the other spaces.
fn with_seal_row(unscanned: List<Finding>, bike: Bike, offset: Int) -> List<Finding> {
  [other] = unscanned else return [:bike(bike)]
  own = Finding.bike(Bike { ..bike, spaces: [bike.spaces[offset]] })
  if offset == 0 { [own, other] } else { [other, own] }
}

// Measures the occupant of the space at `position`, which stands in all those of the run.
fn scanned_bike(rack: Rack, run: Run, position: Int, records: Records) -> Bike {
  proved require is_rack_of(rack, records)
  proved require is_run_in(run, rack, records)
  proved require run.first <= position < run.end
  claim is_borne_out(result, records, rack.rules)
  claim every since: Moment {
    if seems_to_have_stood(rack.spaces[position], since, records, rack.index, rack.rules) {
      reaches_back(result.stay.longest, since, records.window.end)
    }
  }

  claim result.sticker == rack.spaces[position].occupant
  claim result.spaces == names_of(run, rack)

  (rules, now) = (rack.rules, rack.window.end)
  place = rack.spaces[position]
  sticker = place.occupant else panic("the caller found an occupant here")
  spaces = rack.spaces_in(run).map(part => part.name)

  evidence = evidence_at(rack, run, position, sticker)
  seal = stay.worn_seal(evidence, rules)
  spots = doubts.blind_spots(rack, run, position, sticker, seal)
  own = stay.measure(evidence, spots, rules, now)

  longest = longest_in_run(rack, run, position, sticker, own.longest)
  bike = Bike { spaces, sticker, stay: Stay { ..own, longest } }
  proof evidence_bears_out(bike, evidence, spots, seal, place, records, rack.index, rules)
  bike
}

// A wide bike may have stood in another of its spaces all along, whichever was scanned last. `own`
// is the longest stay that the space at `position` gives it.
fn longest_in_run(rack: Rack, run: Run, position: Int, sticker: Str, own: Duration?) -> Duration? {
  var longest = own
  for other in run.first..run.end {
    if other != position and rack.spaces[other].scans.last()?.sticker == sticker {
      there = evidence_at(rack, run, other, sticker)
      longest = longer(longest, stay.measure_longest(there, rack.rules, rack.window.end))
    }
  }

  longest
}

// Returns what the space at `position` shows of a bike that stands in it.
fn evidence_at(rack: Rack, run: Run, position: Int, sticker: Str) -> Evidence {
  Evidence {
    sticker,
    covers: rack.spaces_in(run).map(place => place.cover()),
    sightings: rack.index.of_bike(sticker),
    overhangs: wide.overhangs(rack, run, position, sticker),
    scans_here: rack.spaces[position].scans,
    spans: rack.spaces[position].spans,
  }
}

// A stay with no known start is longer than any other.
fn longer(first: Duration?, second: Duration?) -> Duration? { max(try first, try second) }

// Measures what's in the spaces that have no occupant. Whatever was last scanned in them has gone,
// so this bike came after that.
fn unscanned_bike(places: [Space], rules: Rules, now: Moment) -> Bike? {
  claim if result is some(bike) {
    bike.sticker is none and bike.stay.shortest == 0s and are_unscanned(bike.spaces, places)
  }

  claim every place in places {
    if place.occupant is none and place.is_tripped() {
      result is some(bike) and bike.spaces.has(place.name) and every since: Moment {
        if space.was_never_emptied_since(place.spans, since, rules)
            and every scan in place.scans { scan.at < since } {
          reaches_back(bike.stay.longest, since, now)
        }
      }
    }
  }

  if not places.any(place => place.occupant is none and place.is_tripped()) { return none }

  var spaces = List<Text>(), stays = List<Duration?>()
  for number, place in places {
    invariant are_unscanned(spaces, places[..number])
    invariant every i in 0..number {
      if places[i].occupant is none {
        spaces.has(places[i].name)
          and stays.has(stay.longest_stay(places[i].spans, places[i].scans.last()?.at, rules, now))
      }
    }

    if place.occupant is not none { continue }
    spaces.push(place.name)
    stays.push(stay.longest_stay(place.spans, place.scans.last()?.at, rules, now))
  }

  longest = try stays.max_by(length => (length is none, length else 0s))
  Bike { spaces, sticker: none, stay: Stay { shortest: 0s, longest, doubt: :unscanned } }
}
