// A commuter parks in a space that a wide bike reaches into, so the sensor there misses every trip.
// Wherever and whenever the wide bike is scanned, the commuter mustn't get a count that's too long.
import random
import ./helpers { at, day, scan_of, usual_rules }
import ./survey { Aisle, Records }
import ./timeline { Change, Window }

const names: List<Text> = ["A0", "A1", "A2", "A3", "A4", "A5", "A6"]
const own = 3  // the wide bike's space

test "no commuter's count reaches back past a trip that a wide bike hid" (seed: u64) {
  var rng = random.new(seed)
  side = [-1, 1][rng.below(2)]
  hidden = own + side
  scannable: List<Int> = if rng.below(4) == 0 { [own] } else { [own, own - side] }
  came_on = rng.between(2, 10)
  left_on = rng.between(came_on + 1, 40)  // The list is made on day 30.
  last_trip = day * min(left_on, 30) - 1h
  was_commuter_first = rng.below(2) == 0
  skew = 1s * rng.between(-119, 119)  // of the attendants' clock

  var changes = Map<Text, List<Change>>()
  for name in names { changes[name] = [Change { at: at(0s), state: :empty }] }
  for position in scannable {
    edit log = changes.get_or_insert(names[position], [])
    log.push(Change { at: at(day * came_on), state: :occupied })
    log.push(Change { at: at(day * left_on), state: :empty })
  }

  tripped = at(if was_commuter_first { day } else { day * came_on })
  changes.get_or_insert(names[hidden], []).push(Change { at: tripped, state: :occupied })

  var scanned = List<Scan>()
  for today in (if was_commuter_first { 1 } else { came_on })..30 {
    if rng.below(3) == 0 {
      scanned.push(scan_of("commuter", names[hidden], day * today + 12h))
    }
  }

  // Under a sensor that was already on, only a mark next door can show what reaches into the space.
  days_there = min(left_on, 30) - came_on
  last_chance = min(day * left_on, 30 * day - 1h)
  for number in 0..rng.between(1, 4) {
    must_show = was_commuter_first and number == 0
    position = if must_show { own } else { scannable[rng.below(scannable.size)] }
    on_a_round = day * (came_on + rng.below(days_there)) + 1h * rng.between(1, 22)
    offset = [on_a_round, on_a_round, day * came_on, last_chance][rng.below(4)] + skew
    is_wide = must_show or rng.below(2) == 0
    scanned.push(Scan { ..scan_of("wide", names[position], offset), is_wide })
  }

  window = Window { start: at(0s), recorded_until: at(30 * day), end: at(30 * day) }
  records = Records {
    window,
    aisles: [Aisle { name: "A", racks: [names] }],
    changes,
    scans: scanned,
  }

  for aisle in survey.survey(records, Rules { ..usual_rules, limit: 0s }) {
    for finding in aisle.findings {
      if finding is :bike(bike) and bike.sticker == "commuter" {
        expect bike.stay.shortest <= 30 * day - last_trip
      }
    }
  }
}
