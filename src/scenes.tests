// Sets up a garage's records for a test, and surveys them with no servers in between.
import ./helpers { Reading, at, day, usual_rules }
import ./scans { Scan }
import ./stay { Rules }
import ./survey { Aisle, Bike, Finding, Records }
import ./timeline { Change, State, Window }

// The history begins at `at(0s)`.
pub data Scene {
  aisles: List<Aisle>,
  changes: Map<Text, List<Change>> = Map(),
  scans: List<Scan> = [],
  now: Moment = at(30 * day),
  lag: Duration = 0s,  // how long before `now` the sensor records stop
}

// Every space reads empty from day 0 until a reading says otherwise.
pub fn Scene.empty(aisles: [Aisle]) -> Scene {
  var scene = Scene { aisles }
  for aisle in aisles {
    for names in aisle.racks {
      for name in names { scene.read(name, 0s, :empty) }
    }
  }

  scene
}

// The only space is A1, which reads occupied from day 0.
pub fn Scene.one_space() -> Scene {
  var scene = Scene { aisles: [Aisle { name: "A", racks: [["A1"]] }] }
  scene.read("A1", 0s, :occupied)
  scene
}

pub fn Scene.read(edit self, name: Str, offset: Duration, state: State) {
  @changes.get_or_insert(name, []).push(Change { at: at(offset), state })
}

// Lays readings of the given lengths end to end, after which the sensor reads occupied.
pub fn Scene.interrupt(edit self, name: Str, start: Duration, readings: [(State, Duration)]) {
  var offset = start
  for (state, length) in readings {
    @read(name, offset, state)
    offset += length
  }

  @read(name, offset, :occupied)
}

// With a limit of no time, every bike has a row.
pub fn Scene.findings(self, limit: Duration, seal_after: Duration? = none) -> List<Finding> {
  window = Window { start: at(0s), recorded_until: @now - @lag, end: @now }
  records = Records { window, aisles: @aisles, changes: @changes, scans: @scans }
  survey.survey(records, Rules { ..usual_rules, limit, seal_after })
    .flat_map(aisle => aisle.findings)
}

pub fn bikes_in(findings: [Finding]) -> List<Bike> {
  findings.filter_map(finding => if finding is :bike(bike) { some(bike) } else { none })
}

// ## Cases that are written out

// Surveys two aisles on day 30. Every space is empty from day 0 until a reading says otherwise.
pub fn on_day_30(readings: [Reading], scanned: [Scan]) -> List<Finding> {
  var scene = Scene.empty([
    Aisle { name: "B", racks: [["B1"]] },
    Aisle { name: "A", racks: [["A1", "A2", "A3", "A4"], ["A5"]] },
  ])
  for (name, offset, state) in readings { scene.read(name, offset, state) }
  scene.scans.extend(scanned)
  scene.findings(usual_rules.limit)
}

// The same, in a few words for each finding.
pub fn listed(readings: [Reading], scanned: [Scan]) -> Text {
  on_day_30(readings, scanned).map(finding => describe(finding)).join(", ")
}

fn describe(finding: Finding) -> Text {
  match finding {
    :bike(bike) => {
      verdict = if bike.stay.verdict(usual_rules.limit) == :overdue {
        "overdue"
      } else {
        bike.stay.doubt.name
      }

      "{bike.spaces.join("+")} {bike.sticker else "?"} {verdict}"
    }
    :sensor(space, fault) => match fault {
      :offline(_) => "{space} offline"
      :missed_bike(_) => "{space} missed a bike"
      :stuck => "{space} stuck"
      :flickering(times) => "{space} flickered {times} times"
    }
  }
}
