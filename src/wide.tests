// Draws racks with one wide bike, where the true stays are known, and surveys them on day 30.
import random
import ./helpers { at, day, scan_of, usual_rules }
import ./survey { Aisle, Bike, Records }
import ./timeline { Change, State, Window }

const names: List<Text> = ["A0", "A1", "A2", "A3", "A4", "A5", "A6"]
const own = 3  // the wide bike's space

// Every space is empty from day 0 until a reading says otherwise.
type Rack { readings: List<(Int, Duration, State)> = [], scanned: List<Scan> = [] }

fn Rack.read(edit self, position: Int, offset: Duration, state: State) {
  @readings.push((position, offset, state))
}

fn Rack.scan(edit self, sticker: Str, position: Int, offset: Duration, is_wide: Bool = false) {
  @scanned.push(Scan { ..scan_of(sticker, names[position], offset), is_wide })
}

fn Rack.rows_of(self, sticker: Str, limit: Duration) -> List<Bike> {
  var changes = Map.of(names, name => (name, List.filled(1, Change { at: at(0s), state: :empty })))
  for (position, offset, state) in @readings {
    changes.get_or_insert(names[position], []).push(Change { at: at(offset), state })
  }

  records = Records {
    window: Window { start: at(0s), recorded_until: at(30 * day), end: at(30 * day) },
    aisles: [Aisle { name: "A", racks: [names] }],
    changes,
    scans: @scanned,
  }

  survey.survey(records, Rules { ..usual_rules, limit })
    .flat_map(aisle => aisle.findings)
    .filter_map(finding => if finding is :bike(bike) { some(bike) } else { none })
    .filter(bike => bike.sticker == sticker)
}

// A commuter parks in a space that the wide bike reaches into, so that sensor misses every trip.
test "no commuter's count reaches back past a trip that a wide bike hid" (seed: u64) {
  var rng = random.new(seed)
  side = [-1, 1][rng.below(2)]
  hidden = own + side
  scannable: List<Int> = if rng.below(4) == 0 { [own] } else { [own, own - side] }
  came_on = rng.between(2, 10)
  left_on = rng.between(came_on + 1, 40)  // The list is made on day 30.
  last_trip = day * min(left_on, 30) - 1h
  was_commuter_first = rng.below(2) == 0
  skew = 1s * rng.between(-119, 119)  // of the attendants' clock

  var rack = Rack {}
  for position in scannable {
    rack.read(position, day * came_on, :occupied)
    rack.read(position, day * left_on, :empty)
  }

  rack.read(hidden, if was_commuter_first { day } else { day * came_on }, :occupied)
  for today in (if was_commuter_first { 1 } else { came_on })..30 {
    if rng.below(3) == 0 { rack.scan("commuter", hidden, day * today + 12h) }
  }

  // Under a sensor that was already on, only a mark next door can show what reaches into the space.
  days_there = min(left_on, 30) - came_on
  last_chance = min(day * left_on, 30 * day - 1h)
  for number in 0..rng.between(1, 4) {
    must_show = was_commuter_first and number == 0
    position = if must_show { own } else { scannable[rng.below(scannable.size)] }
    on_a_round = day * (came_on + rng.below(days_there)) + 1h * rng.between(1, 22)
    offset = [on_a_round, on_a_round, day * came_on, last_chance][rng.below(4)] + skew
    rack.scan("wide", position, offset, is_wide: must_show or rng.below(2) == 0)
  }

  for bike in rack.rows_of("commuter", 0s) { expect bike.stay.shortest <= 30 * day - last_trip }
}
