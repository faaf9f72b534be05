// Draws racks with one wide bike, where the true stays are known, and surveys them on day 30.
import random
import ./helpers { day, scan_of, usual_rules }
import ./scans { Scan }
import ./scenes { Scene, bikes_in }
import ./survey { Aisle, Bike }
import ./timeline { State }

// The last two spaces are in a rack of their own.
const names: List<Text> = ["A0", "A1", "A2", "A3", "A4", "A5", "A6", "B0", "B1"]
const own = 3  // the wide bike's space

// Every space is empty from day 0 until a reading says otherwise.
type Rack { readings: List<(Int, Duration, State)> = [], scanned: List<Scan> = [] }

fn Rack.read(edit self, position: Int, offset: Duration, state: State) {
  @readings.push((position, offset, state))
}

fn Rack.scan(edit self, sticker: Str, position: Int, offset: Duration, is_wide: Bool = false) {
  @scanned.push(Scan { ..scan_of(sticker, names[position], offset), is_wide })
}

fn Rack.rows_of(self, sticker: Str, limit: Duration) -> List<Bike> {
  var scene = Scene.empty([Aisle { name: "A", racks: [names[..7], names[7..]] }])
  for (position, offset, state) in @readings { scene.read(names[position], offset, state) }
  scene.scans = @scanned
  bikes_in(scene.findings(limit)).filter(bike => bike.sticker == sticker)
}

// A commuter parks in a space that the wide bike reaches into, so that sensor misses every trip.
test "no commuter's count reaches back past a trip that a wide bike hid" (seed: u64) {
  var rng = random.new(seed)
  side = [-1, 1][rng.below(2)]
  hidden = own + side
  scannable: List<Int> = if rng.below(4) == 0 { [own] } else { [own, own - side] }
  came_on = rng.between(2, 10)
  left_on = rng.between(came_on + 1, 40)  // The list is made on day 30.
  last_trip = day * min(left_on, 30) - 1h
  was_commuter_first = rng.below(2) == 0
  skew = 1s * rng.between(-119, 119)  // of the attendants' clock

  var rack = Rack {}
  for position in scannable {
    rack.read(position, day * came_on, :occupied)
    rack.read(position, day * left_on, :empty)
  }

  rack.read(hidden, if was_commuter_first { day } else { day * came_on }, :occupied)
  for today in (if was_commuter_first { 1 } else { came_on })..30 {
    if rng.below(3) == 0 { rack.scan("commuter", hidden, day * today + 12h) }
  }

  // Under a sensor that was already on, only a mark next door can show what reaches into the space.
  days_there = min(left_on, 30) - came_on
  last_chance = min(day * left_on, 30 * day - 1h)
  for number in 0..rng.between(1, 4) {
    must_show = was_commuter_first and number == 0
    position = if must_show { own } else { scannable[rng.below(scannable.size)] }
    on_a_round = day * (came_on + rng.below(days_there)) + 1h * rng.between(1, 22)
    offset = [on_a_round, on_a_round, day * came_on, last_chance][rng.below(4)] + skew
    rack.scan("wide", position, offset, is_wide: must_show or rng.below(2) == 0)
  }

  for bike in rack.rows_of("commuter", 0s) { expect bike.stay.shortest <= 30 * day - last_trip }
}

// The wreck came on day 1. Until `upset_on`, rounds scan it in any of its spaces. From then on
// anything may happen in the others, and it's scanned only in its own.
test "a wide wreck's longest stay reaches its arrival, wherever it was scanned" (seed: u64) {
  var rng = random.new(seed), rack = Rack {}
  side = [-1, 1][rng.below(2)]
  shape = rng.below(3)
  others: List<Int> = match shape {
    0 => [own + side]
    1 => [own + side, own - side]
    else => [own + side, own + 2 * side]
  }

  upset_on = rng.between(4, 28)
  skew = 1s * rng.between(-119, 119)  // of the attendants' clock

  // Under a sensor that was already on, only a mark or a scan in both shows that the bike is wide.
  came_together = shape == 2 or rng.below(2) == 0
  shown_at = day * rng.between(2, upset_on - 1) + 30m + skew
  is_marked = rng.below(2) == 0
  rack.read(own, day, :occupied)
  rack.scan("wreck", own, shown_at, is_wide: is_marked)
  for number, other in others {
    rack.read(other, if came_together { day } else { 1h * (number + 1) }, :occupied)
    if not came_together and not is_marked { rack.scan("wreck", other, shown_at + 10s) }
  }

  for _ in 0..rng.between(1, 5) {
    on_a_round = day * rng.between(2, upset_on - 1) + 1h * rng.between(1, 22)
    offset = [on_a_round, on_a_round, day * upset_on][rng.below(3)]
    rack.scan("wreck", others[rng.below(others.size)], offset + skew)
  }

  for today in upset_on..30 {
    other = others[rng.below(others.size)]
    if rng.below(3) == 0 { rack.read(other, day * today, State.all[rng.below(3)]) }
    if rng.below(6) == 0 {
      rack.scan("commuter", other, day * today + 12h, is_wide: rng.below(2) == 0)
    }
  }

  rack.scan("wreck", own, 29 * day + 1h + skew)
  rows = rack.rows_of("wreck", usual_rules.limit)

  // It may also have been what tripped another sensor in its row a few hours sooner, if it was the
  // last bike scanned there and that never read empty.
  var came = day
  for number, other in others {
    if not came_together
        and rows.any(bike => bike.spaces.has(names[other]))
        and rack.scanned.last_where(scan => scan.space == names[other])?.sticker == "wreck"
        and not rack.readings.any(((position, _, state)) => position == other and state == :empty) {
      came = min(came, 1h * (number + 1))
    }
  }

  expect rows.map(bike => bike.stay.longest) == [30 * day - came]

  // A sighting in any space that it can't reach is still a sign that it was away.
  away_at = day * rng.between(2, 28) + 5m
  rack.scan("wreck", [0, own - 2 * side, 6][rng.below(3)], away_at)
  expect rack.rows_of("wreck", 0s).map(bike => bike.stay.longest) == [30 * day - away_at]
}

// The wide bike is never marked, so only the commuter's sensor being out can show that it's wide.
test "no commuter is proved beside a bike that came while their sensor was out" (seed: u64) {
  var rng = random.new(seed), rack = Rack {}
  hidden = own + [-1, 1][rng.below(2)]
  rack.read(hidden, day, :occupied)

  // The sensor is out at one go, or in pieces that are each no more than a flicker.
  pieces = rng.between(1, 4)
  is_blind = pieces == 1 and rng.below(2) == 0
  arrival_piece = rng.below(pieces)
  var offset = day * rng.between(2, 10)
  for piece in 0..pieces {
    length = 1s * if pieces == 1 { rng.between(241, 90_000) } else { rng.between(61, 120) }
    is_offline = not is_blind and (piece == arrival_piece or rng.below(2) == 0)
    rack.read(hidden, offset, if is_offline { :offline } else { :empty })
    rack.read(hidden, offset + length, :occupied)
    if is_blind { rack.scan("commuter", hidden, offset + length / 2) }
    if piece == arrival_piece {
      rack.read(own, offset + length * rng.between(0, 10) / 10, :occupied)
    }

    offset += length + 1s * rng.between(1, 120)
  }

  rack.scan("wide", own, day * rng.between(12, 29))
  rack.scan("commuter", hidden, day * rng.between(12, 29))
  expect rack.rows_of("commuter", 0s).map(bike => bike.stay.shortest) == [0s]
}

// The commuter's sensor is stuck. A round finds the bike in a space that it wasn't covering, which
// may be part of its row by the time of the list.
test "no commuter is proved on a sensor that missed a visit to any other space" (seed: u64) {
  var rng = random.new(seed), rack = Rack {}
  visited = own + [-2, -1, 1, 2][rng.below(4)]
  visit_at = day * rng.between(3, 10)
  rack.read(own, day, :occupied)
  rack.read(visited, visit_at - 1h, :occupied)
  rack.scan("commuter", visited, visit_at)
  rack.read(visited, visit_at + 1h, :empty)
  rack.scan("commuter", own, visit_at + 12h)

  // Unless the bike was scanned before it went, it may have come in a flicker.
  if rng.below(3) > 0 {
    rack.scan("commuter", own, 2 * day)
    for hour in [-9, -3, 3, 9] {
      if rng.below(2) == 0 { continue }
      rack.read(own, visit_at + 1h * hour, if rng.below(2) == 0 { :empty } else { :offline })
      rack.read(own, visit_at + 1h * hour + 1s * rng.between(1, 120), :occupied)
    }
  }

  // The spaces as far as that one fill up, and may be joined by an outage, a mark or a double scan.
  filled_at = day * rng.between(12, 25)
  for position in min(own, visited)..=max(own, visited) {
    rack.read(position, filled_at, :occupied)
  }

  match rng.below(4) {
    0 => {
      rack.read(own, filled_at - 1m, :offline)
      rack.read(own, filled_at + 4m, :occupied)
    }
    1 => rack.scan("commuter", own, filled_at + 1h, is_wide: true)
    2 => {
      rack.scan("commuter", own + (visited - own).sign(), filled_at + 1h)
      rack.scan("commuter", own, filled_at + 1h + 10s)
    }
    else => {}
  }

  rack.scan("commuter", own, 29 * day)
  expect rack.rows_of("commuter", 0s).map(bike => (bike.stay.shortest, bike.stay.doubt))
    == [(0s, :stuck_sensor)]
}

// The wide bike is only ever scanned in `own`. A commuter then parks there, while the wide bike
// stays in its other spaces and may still reach into that one.
test "a count in a wide bike's space starts when that has gone, or the space was empty" (
  seed: u64,
) {
  var rng = random.new(seed), rack = Rack {}
  side = [-1, 1][rng.below(2)]
  shape = rng.below(3)
  others: List<Int> = match shape {
    0 => [own + side]
    1 => [own + side, own - side]
    else => [own + side, own + 2 * side]
  }

  // Under a sensor that was already on, only a mark shows that the bike is wide.
  came_together = rng.below(2) == 0
  is_marked = rng.below(2) == 0
  rack.read(own, day, :occupied)
  for number, other in others {
    rack.read(other, if came_together { day } else { 1h * (number + 1) }, :occupied)
  }

  // The clocks may put a scan just before the arrival, where only the sensors can show its width.
  scanned_at = if came_together and rng.below(3) == 0 { day - 1m } else { day * rng.between(2, 4) }
  rack.scan("wide", own, scanned_at, is_wide: is_marked)

  (state, length) = [(State.empty, 2m), (State.offline, 1h), (State.empty, 121s)][rng.below(3)]
  rack.read(own, 5 * day, state)
  rack.read(own, 5 * day + length, :occupied)
  for today in 6..30 { rack.scan("commuter", own, day * today + 12h) }

  left_on = rng.between(6, 40)  // The list is made on day 30.
  if rng.below(2) == 0 {
    for other in others { rack.read(other, day * left_on, :empty) }
  } else if left_on < 30 {
    rack.scan("wide", 0, day * left_on)
  }

  was_emptied = length == 121s
  first_day = if (came_together or is_marked) and not was_emptied { left_on } else { 6 }
  came_after = if was_emptied { 5 * day + length } else { max(scanned_at, day) }
  expect rack.rows_of("commuter", 0s).map(bike => (bike.stay.shortest, bike.stay.longest))
    == [(max(0s, 30 * day - day * first_day - 12h), some(30 * day - came_after))]
}

// Something on day 2 may show that the bike is wide, where it stays or somewhere else. Nothing else
// does, since the commuter's sensor was on long before the bike came to stand beside it.
test "a double scan in occupied neighbors casts the same doubt as a mark, and no other does" {
  (commuter, first, second, are_neighbors) = each(
    (own - 1, own, own + 1, true),
    (own + 1, own, own - 1, true),
    (own - 1, 5, 6, true),
    (own + 1, 7, 8, true),
    (own - 1, own, own + 2, false),
    (own - 1, 5, 5, false),
    (own - 1, 6, 7, false),
  )
  apart = each(-121s, -2m, 0s, 2m, 121s)

  // The second sensor reads occupied from day 1, but for this.
  (state, start, end, may_be_occupied) = each(
    (State.occupied, -1h, 1h, true),
    (State.empty, -1m, 1m, true),
    (State.offline, -day, 1h, true),
    (State.empty, -day, 1h, false),
    (State.empty, -1h, 1h, false),
  )

  var rack = Rack {}
  rack.read(commuter, 1h, :occupied)
  rack.scan("commuter", commuter, 2h)
  for position in [first, second] { rack.read(position, day, :occupied) }
  rack.read(second, 2 * day + start, state)
  rack.read(second, 2 * day + end, :occupied)
  for position in [first, second] { rack.read(position, 3 * day, :empty) }
  rack.read(own, 4 * day, :occupied)
  rack.scan("wide", own, 5 * day)

  var marked = copy rack
  is_shown_wide = are_neighbors and -2m <= apart <= 2m and may_be_occupied
  marked.scan("wide", first, 2 * day, is_wide: is_shown_wide)
  rack.scan("wide", first, 2 * day)
  rack.scan("wide", second, 2 * day + apart)
  expect rack.rows_of("commuter", 0s) == marked.rows_of("commuter", 0s)
  expect (rack.rows_of("commuter", 0s)[0].stay.shortest == 0s) == is_shown_wide
}

test "a double scan counts as the clocks allow, but not if the bike was just moved along" {
  (left_first, came_to_second, is_shown_wide) =
    each((day, 0s, true), (day, 130s, true), (5s, 10s, false))
  var rack = Rack {}
  rack.read(own - 1, 1h, :occupied)
  rack.scan("commuter", own - 1, 2h)
  rack.read(own + 1, day, :occupied)
  rack.read(own + 1, 2 * day + left_first, :empty)
  rack.read(own, 2 * day + came_to_second, :occupied)
  rack.scan("wide", own + 1, 2 * day)
  rack.scan("wide", own, 2 * day + 20s)
  expect (rack.rows_of("commuter", 0s)[0].stay.shortest == 0s) == is_shown_wide
}

// The wreck came on day 1, and each round scans it in all of its spaces, in any order. Any of the
// sensors may lose it for a while, so the best that the records allow is the one that last did so
// longest ago.
test "a wide wreck has its best space's longest stay, whichever scan came last" (seed: u64) {
  var rng = random.new(seed), rack = Rack {}
  var spaces: List<Int> = if rng.below(2) == 0 { [own, own + 1] } else { [own - 1, own, own + 1] }
  var best = 0s
  for position in spaces {
    rack.read(position, day, :occupied)
    var since = day
    for today in 2..29 {
      if rng.below(30) > 0 { continue }
      state: State = if rng.below(3) == 0 { :offline } else { :empty }
      rack.read(position, day * today, state)
      rack.read(position, day * today + 5m, :occupied)
      if state == :empty { since = day * today + 5m }
    }

    best = max(best, 30 * day - since)
  }

  is_marked = rng.below(2) == 0
  for today in 2..30 {
    if today < 29 and rng.below(3) > 0 { continue }
    rng.shuffle(edit spaces)
    for number, position in spaces {
      rack.scan("wreck", position, day * today + 12h + 10s * number, is_wide: is_marked)
    }
  }

  expect rack.rows_of("wreck", 0s).map(bike => (bike.spaces.size, bike.stay.longest))
    == [(spaces.size, some(best))]

  // A sighting out of its reach is a sign that it was away from all of them.
  away_at = day * rng.between(2, 28) + 1h
  rack.scan("wreck", 0, away_at)
  expect rack.rows_of("wreck", 0s).map(bike => bike.stay.longest) == [min(best, 30 * day - away_at)]
}

test "a space lends a wide bike its longest stay only if that was the last bike scanned there" {
  (scanned, days) = each(
    ([("wreck", 2)][..], 29),
    ([("other", 2), ("wreck", 3)][..], 28),
    ([("wreck", 2), ("other", 3)][..], 5),
    ([("other", 2)][..], 5),
  )
  var rack = Rack {}
  rack.read(own, day, :occupied)
  for (sticker, on) in scanned { rack.scan(sticker, own, day * on) }
  rack.scan("other", 0, 4 * day)
  rack.read(own + 1, 25 * day, :occupied)
  rack.scan("wreck", own + 1, 26 * day, is_wide: true)
  expect rack.rows_of("wreck", 0s).map(bike => bike.stay.longest) == [day * days]
}
