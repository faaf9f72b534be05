// The sensor server, which knows the garage's layout and what each rack sensor has reported.
import json { Json }
import web
import ./feed { Name }
import ./survey { Aisle }
import ./timeline { Change, State, Window }

pub type Sensors { api: web.Client }

pub fn connect() -> Sensors {
  Sensors { api: feed.with_retries(web.from_env(url: "SENSORS_URL", bearer: "SENSORS_TOKEN")) }
}

pub data Garage { recorded_until: Moment, aisles: List<Aisle> }

data GarageReply is Json { recorded_until: Moment, aisles: List<AisleReply> }
data AisleReply is Json { name: Name, racks: List<List<Name>> }
data ChangeReply is Json { space: Name, at: Moment, state: State }

pub data RepeatedSpace { name: Text }

pub RepeatedSpace is Shown {
  fn text(self) -> LogLine { "its layout has the space {@name} twice" }
}

pub fn Sensors.garage(self) -> Garage {
  claim if succeeds { survey.has_each_space_once(result.aisles) }

  reply = @api.get_json<GarageReply>("/garage")
  aisles = reply.aisles.map(aisle => Aisle {
    name: aisle.name,
    racks: aisle.racks.map(rack => rack.map(name => "{name}")),
  })

  refuse_repeats(aisles)
  Garage { recorded_until: reply.recorded_until, aisles }
}

// A space that was named twice would have its bike listed twice.
fn refuse_repeats(aisles: [Aisle]) {
  claim if succeeds { survey.has_each_space_once(aisles) }

  var seen = Set<Text>()
  for i, aisle in aisles {
    for j, rack in aisle.racks {
      for k, name in rack {
        invariant every other: Text {
          survey.times_named(aisles[..i], other)
              + survey.times_in_racks(aisle.racks[..j], other)
              + rack[..k].count(one => one == other)
            == if seen.has(other) { 1 } else { 0 }
        }

        if seen.has(name) { fail RepeatedSpace { name } }
        seen.add(name)
      }
    }
  }
}

// Returns each space's changes in the window, and its last one before that.
pub fn Sensors.changes(self, window: Window) -> Map<Text, List<Change>> {
  claim if succeeds { feed.for_each_item<ChangeReply> returned _ }

  var by_space = Map<Text, List<Change>>()
  feed.for_each_item<ChangeReply>(@api, "/changes", window, change => {
    by_space.get_or_insert(change.space, []).push(Change { at: change.at, state: change.state })
  })

  by_space
}
