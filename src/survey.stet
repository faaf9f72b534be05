// Walks the garage space by space, and works out what an attendant has to look at.
import ./space { Space }
import ./stay { Evidence, Rules, Scan, Stay }
import ./timeline { Change, Window }

// Each rack names its spaces in order, so those that follow each other are neighbors.
pub data Aisle { name: Text, racks: List<List<Text>> }

// All that the two servers said.
pub data Records {
  window: Window,
  aisles: List<Aisle>,
  changes: Map<Text, List<Change>>,  // by space
  scans: List<Scan>,
}

pub data Bike {
  spaces: List<Text>,
  sticker: Text?,  // none if no scan says which bike it is
  stay: Stay,
}

pub type Finding = bike(Bike)

pub data AisleFindings { aisle: Text, findings: List<Finding> }

// Each bike's scans by its sticker, oldest first.
type Sightings = Map<Text, List<Scan>>

// Returns the findings in walking order, and leaves out the aisles that have none.
pub fn survey(records: Records, rules: Rules) -> List<AisleFindings> {
  scans = records.scans.sorted_by(scan => scan.at)
  sightings = scans.group_by(scan => scan.sticker)
  scans_by_space = scans.group_by(scan => scan.space)

  var walk = List<AisleFindings>()
  for aisle in records.aisles {
    var findings = List<Finding>()
    for names in aisle.racks {
      rack = names.map(name => {
        spans = timeline.spans_of(records.changes.get(name) else [], records.window)
        Space(name, spans, scans_by_space.get(name) else [], rules)
      })

      findings.append(survey_rack(rack, sightings, rules, records.window.end))
    }

    if not findings.is_empty() { walk.push(AisleFindings { aisle: aisle.name, findings }) }
  }

  walk
}

fn survey_rack(rack: [Space], sightings: Sightings, rules: Rules, now: Moment) -> List<Finding> {
  var findings = List<Finding>()
  for place in rack {
    if bike_in(place, sightings, rules, now) is some(bike)
        and bike.stay.verdict(rules.limit) != :within_limit {
      findings.push(:bike(bike))
    }
  }

  findings
}

fn bike_in(place: Space, sightings: Sightings, rules: Rules, now: Moment) -> Bike? {
  spaces: List<Text> = [place.name]
  sticker = occupant(place, sightings) else {
    if not place.is_tripped() { return none }
    longest = stay.longest_stay(place.spans, place.scans.last()?.at, rules, now)
    return Bike { spaces, sticker: none, stay: Stay { shortest: 0s, longest, doubt: :unscanned } }
  }

  evidence = Evidence {
    sticker,
    covers: spaces,
    sightings: sightings_of(sticker, sightings),
    scans_here: place.scans,
    spans: place.spans,
  }

  Bike { spaces, sticker, stay: stay.measure(evidence, rules, now) }
}

// Returns the sticker of the bike in a space. A bike is only ever placed where its latest scan was
// made, which keeps it from being listed twice.
fn occupant(place: Space, sightings: Sightings) -> Str? {
  from place

  scan = try place.current_scan()
  latest = try sightings_of(scan.sticker, sightings).last()
  if latest.space == place.name { scan.sticker } else { none }
}

fn sightings_of(sticker: Str, sightings: Sightings) -> [Scan] {
  from sightings

  sightings.get(sticker) else panic("every scan is filed under its sticker")
}
