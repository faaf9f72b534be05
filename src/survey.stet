// Walks the garage space by space, and works out what an attendant has to look at.
import ./faults { Fault }
import ./scans { Scan, ScanIndex }
import ./space { Space }
import ./stay { BlindSpot, Evidence, Rules, Stay }
import ./timeline { Change, Window }

// Each rack names its spaces in order, so those that follow each other are neighbors.
pub data Aisle { name: Text, racks: List<List<Text>> }

// All that the two servers said.
pub data Records {
  window: Window,
  aisles: List<Aisle>,
  changes: Map<Text, List<Change>>,  // by space
  scans: List<Scan>,
}

pub data Bike {
  spaces: List<Text>,
  sticker: Text?,  // none if no scan says which bike it is
  stay: Stay,
}

pub type Finding = bike(Bike) | sensor(space: Text, Fault)

pub data AisleFindings { aisle: Text, findings: List<Finding> }

// Returns the findings in walking order, and leaves out the aisles that have none.
pub fn survey(records: Records, rules: Rules) -> List<AisleFindings> {
  index = ScanIndex(records.scans)
  var walk = List<AisleFindings>()
  for aisle in records.aisles {
    var findings = List<Finding>()
    for names in aisle.racks {
      rack = names.map(name => {
        spans = timeline.spans_of(records.changes.get(name) else [], records.window)
        Space(name, spans, index, rules)
      })

      findings.append(survey_rack(rack, index, records.window, rules))
    }

    if not findings.is_empty() { walk.push(AisleFindings { aisle: aisle.name, findings }) }
  }

  walk
}

fn survey_rack(rack: [Space], index: ScanIndex, window: Window, rules: Rules) -> List<Finding> {
  var findings = List<Finding>()
  for place in rack {
    if bike_in(place, index, rules, window.end) is some(bike)
        and bike.stay.verdict(rules.limit) != :within_limit {
      findings.push(:bike(bike))
    }

    if faults.fault_of(place, [place.name], index, window, rules) is some(fault) {
      findings.push(:sensor(place.name, fault))
    }
  }

  findings
}

fn bike_in(place: Space, index: ScanIndex, rules: Rules, now: Moment) -> Bike? {
  spaces: List<Text> = [place.name]
  sticker = occupant(place, index) else {
    if not place.is_tripped() { return none }
    longest = stay.longest_stay(place.spans, place.scans.last()?.at, rules, now)
    return Bike { spaces, sticker: none, stay: Stay { shortest: 0s, longest, doubt: :unscanned } }
  }

  var blind_spots = List<BlindSpot>()
  if faults.is_stuck(place, spaces, index) {
    blind_spots.push(BlindSpot { until: now, doubt: :stuck_sensor })
  }

  evidence = Evidence {
    sticker,
    covers: spaces,
    sightings: index.of_bike(sticker),
    scans_here: place.scans,
    spans: place.spans,
    blind_spots,
  }

  Bike { spaces, sticker, stay: stay.measure(evidence, rules, now) }
}

// Returns the sticker of the bike in a space. A bike is only ever placed where its latest scan was
// made, which keeps it from being listed twice.
fn occupant(place: Space, index: ScanIndex) -> Str? {
  from place

  scan = try place.current_scan()
  if index.of_bike(scan.sticker).last()?.space == place.name { scan.sticker } else { none }
}
