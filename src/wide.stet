// Wide bikes, which trip the sensors beside their own. That can make one bike look like two, and
// it can hide the trips of a commuter who parks next to it.
//
// Whether two spaces are one bike is asked of now, to give the bike one row, and of the time of a
// scan, to tell its other end from a sighting elsewhere. Both ask `are_joined`, and differ so:
//
// |                     | `are_one_bike_now`           | `was_in_both`                    |
// | The occupancies     | the current ones             | those around the scan            |
// | Whose scans count   | any bike's                   | only the scanned bike's          |
// | What rules it out   | a second occupant in the run | another bike there at the scan   |
// | Of four such spaces | `runs` chooses three         | it may have covered any three    |
import ./racks { Rack, Run }
import ./scans { Scan, ScanIndex }
import ./space { Occupancy, Occupied, Space }
import ./stay { BlindSpot, Rules }
import ./timeline { Span }

// How far apart two sensors may report one bike being pushed in.
const same_arrival = 30s

// A bike's own space, and one on each side.
const max_width = 3

// ## Which spaces are one bike now

// Splits a rack into runs of spaces that hold at most one bike each.
pub fn runs(rack: Rack) -> List<Run> {
  // Each space is in exactly one run, and no run has two scanned bikes or more than three spaces.
  claim are_runs_of(result, rack.spaces, rack.spaces.size)

  spaces = rack.spaces
  var found = List<Run>(), first = 0
  for next in 1..spaces.size + 1 {
    invariant are_runs_of(found, spaces, first)
    invariant if next <= spaces.size {
      first < next <= first + 3 and has_one_occupant_at_most(spaces, first, next)
    } else {
      first == spaces.size
    }

    is_same_bike = next < spaces.size
      and next - first < max_width
      and spaces[first..next + 1].count(place => place.occupant is not none) <= 1
      and are_one_bike_now(rack, spaces[next - 1], spaces[next])
      and not (next - first == max_width - 1 and needs_next_space(rack, next))
    if not is_same_bike {
      found.push(Run { first, end: next })
      first = next
    }
  }

  found
}

// Whether a scanned bike goes on into the space after its own. If its own were the last of a full
// run, that space would be listed as another bike.
fn needs_next_space(rack: Rack, position: Int) -> Bool {
  [own, after, ..] = rack.spaces[position..] else return false
  own.occupant is not none and after.occupant is none and are_one_bike_now(rack, own, after)
}

fn are_one_bike_now(rack: Rack, left: Space, right: Space) -> Bool {
  (some(on_left), some(on_right)) = (left.occupied_now(), right.occupied_now()) else return false
  are_joined(rack, on_left, on_right, :any_bike)
}

// ## Which spaces a bike was covering at a scan

// Returns the scans of the bike at `position` in other spaces that it was covering at the time,
// whatever has happened there since. `run` is the spaces that it stands in now.
pub fn overhangs(rack: Rack, run: Run, position: Int, sticker: Str) -> Set<Scan> {
  var found = Set<Scan>()
  for scan in reverse rack.index.of_bike(sticker) {
    if is_overhang(rack, position, scan) {
      found.add(scan)
    } else if not rack.spaces_in(run).any(place => place.name == scan.space) {
      break  // No stay reaches back past a sighting elsewhere, so the earlier scans don't matter.
    }
  }

  found
}

// Whether a scan was in another space that the bike at `position` was covering at the time.
pub fn is_overhang(rack: Rack, position: Int, scan: Scan) -> Bool {
  for other in max(position - max_width + 1, 0)..min(position + max_width, rack.spaces.size) {
    if other == position or rack.spaces[other].name != scan.space { continue }

    for left in min(position, other)..max(position, other) {
      if not were_one_bike_at(rack, rack.spaces[left], rack.spaces[left + 1], scan) { return false }
    }

    return true
  }

  false
}

// By the clocks, a scan may have been made during more than one occupancy of each space.
fn were_one_bike_at(rack: Rack, left: Space, right: Space, scan: Scan) -> Bool {
  left.occupancies_around(scan, rack.rules).any(on_left => {
    right.occupancies_around(scan, rack.rules)
      .any(on_right => was_in_both(rack, left.during(on_left), right.during(on_right), scan))
  })
}

// Whether a bike was in both of these at the time of its scan.
fn was_in_both(rack: Rack, first: Occupied, second: Occupied, scan: Scan) -> Bool {
  not held_another(rack, first, scan)
    and not held_another(rack, second, scan)
    and are_joined(rack, first, second, :only(scan.sticker))
}

// Whether a space held a different bike at the time of a scan. If a bike is scanned in two spaces
// within a flicker, it doesn't matter which came first.
fn held_another(rack: Rack, here: Occupied, scan: Scan) -> Bool {
  here.place.occupant_at(here.occupancy, scan.at, rack.index) is some(sticker)
    and sticker != scan.sticker
    and not was_also_in(scan, here.place.name, rack.index, rack.rules)
}

// ## What joins two neighboring spaces

// Whose marks and double scans count.
type Witness = any_bike | only(sticker: Str)

// Whether the sensors or the scans suggest that one bike tripped both.
fn are_joined(rack: Rack, first: Occupied, second: Occupied, witness: Witness) -> Bool {
  tripped_together(first, second)
    or reaches_into(rack, first, second, witness)
    or reaches_into(rack, second, first, witness)
}

// Whether a scan in `here` shows that its bike tripped the sensor in `there`.
fn reaches_into(rack: Rack, here: Occupied, there: Occupied, witness: Witness) -> Bool {
  if not there.was_tripped() { return false }

  scanned = here.place.scans_in(here.occupancy)
  match witness {
    :only(sticker) =>
      scanned.any(scan => scan.sticker == sticker and shows_reach(rack, scan, there))

    // The bike that was scanned may have gone, so there has to be a sign that one is still here.
    // An occupant will do, since its own sensor may have been out since it came.
    :any_bike => (here.place.occupant is not none or here.was_tripped())
      and scanned.any(scan => shows_reach(rack, scan, there))
  }
}

// A scan only explains a sensor that was already on when it was made.
fn shows_reach(rack: Rack, scan: Scan, there: Occupied) -> Bool {
  there.occupancy.includes(scan.at)
    and (scan.is_wide or was_also_in(scan, there.place.name, rack.index, rack.rules))
}

// Whether the bike was scanned in the other space too, too soon to have been on a trip.
fn was_also_in(scan: Scan, other: Str, index: ScanIndex, rules: Rules) -> Bool {
  around =
    scans.during(index.of_bike(scan.sticker), scan.at - rules.flicker, scan.at + rules.flicker)
  around.any(again => again.space == other)
}

fn tripped_together(first: Occupied, second: Occupied) -> Bool {
  first.was_tripped() and second.was_tripped() and began_together(first, second)
}

// Whether one arrival could have tripped both sensors. That's so if they tripped at about the same
// time, or if nobody can tell, because of an outage or because the records begin too late.
fn began_together(first: Occupied, second: Occupied) -> Bool {
  may_have_begun(first.occupancy, second.occupancy.start, second.occupancy.settled)
    or began_during_outage(first.occupancy, second)
    or began_during_outage(second.occupancy, first)
}

// A wide bike may have taken the neighboring space over while its sensor was out.
fn began_during_outage(occupancy: Occupancy, beside: Occupied) -> Bool {
  beside.place.outages.any(span => {
    beside.occupancy.includes(span.start) and may_have_begun(occupancy, span.start, span.end)
  })
}

// With no `earliest`, the period reaches back past the start of the records.
fn may_have_begun(occupancy: Occupancy, earliest: Moment?, latest: Moment) -> Bool {
  if occupancy.start is some(start) and start - latest > same_arrival { return false }
  if earliest is some(start) and start - occupancy.settled > same_arrival { return false }
  true
}

// ## Neighbors that may have held a sensor on

// A bike in its space, and the two spaces on one side of it.
data Side {
  sticker: Str,
  own: Occupied,
  neighbor: read Space,
  beyond: read Space?,
  reach: List<Text>,  // the names of those spaces
}

// Returns the times until which bikes other than `sticker` may have held the sensor at `position`
// on. One that has since left still counts, since the trips that it hid stay hidden.
pub fn blind_spots(rack: Rack, position: Int, sticker: Str) -> List<BlindSpot> {
  var spots = List<BlindSpot>()
  own = rack.spaces[position].occupied_now() else return spots
  for step in [-1, 1] {
    neighbor = rack.spaces.get(position + step) else continue
    beyond = rack.spaces.get(position + 2 * step)
    reach: List<Text> = [own.place.name, neighbor.name, beyond?.name else neighbor.name]
    side = Side { sticker, own, neighbor, beyond, reach }
    for occupancy in neighbor.occupancies {
      if not own.occupancy.includes(occupancy.end) { continue }

      // A faulty sensor has an occupancy for each blip, so only those with a scan get a closer
      // look.
      seen = neighbor.scans_around(occupancy, rack.rules)
      seen_beyond = beyond?.scans_around(occupancy, rack.rules) else []
      if seen.is_empty() and seen_beyond.is_empty() { continue }

      is_together = began_together(own, neighbor.during(occupancy))
      spots.append(spots_from_next_door(rack, side, seen, occupancy.end, is_together))
      if is_together {
        spots.append(spots_from_far_end(rack, side, seen_beyond, occupancy.end))
      }
    }

    spots.append(spots_from_own_space(rack, side))
  }

  spots
}

// A bike that was scanned next door counts if the two sensors tripped together, or if it's wide.
// That space was occupied until `end`.
fn spots_from_next_door(
  rack: Rack,
  side: Side,
  seen: [Scan],
  end: Moment,
  is_together: Bool,
) -> List<BlindSpot> {
  var spots = List<BlindSpot>()
  for scan in seen {
    // A bike is no narrower on the rounds when the attendant forgets the mark.
    is_wide = rack.known_wide.has(scan.sticker)
      or was_also_in(scan, side.own.place.name, rack.index, rack.rules)
    if scan.sticker != side.sticker and (is_together or is_wide) {
      spots.push(spot_from_bike(rack, side, scan, end))
    }
  }

  spots
}

// A bike over three spaces may have been scanned at its far end, if that sensor tripped together
// with the other two. The space between was occupied until `end`.
fn spots_from_far_end(rack: Rack, side: Side, seen: [Scan], end: Moment) -> List<BlindSpot> {
  var spots = List<BlindSpot>()
  far = side.beyond else return spots
  for scan in seen {
    for there in far.occupancies_around(scan, rack.rules) {
      if scan.sticker != side.sticker and began_together(side.own, far.during(there)) {
        spots.push(spot_from_bike(rack, side, scan, min(end, there.end)))
      }
    }
  }

  spots
}

// A bike that was scanned in this very space may have stayed on in the one beside it.
fn spots_from_own_space(rack: Rack, side: Side) -> List<BlindSpot> {
  var spots = List<BlindSpot>()
  own = side.own
  for scan in own.scans_around(rack.rules) {
    if scan.sticker == side.sticker { continue }

    for beside in side.neighbor.occupancies_around(scan, rack.rules) {
      if own.occupancy.includes(beside.end)
          and was_in_both(rack, own, side.neighbor.during(beside), scan) {
        spots.push(spot_from_bike(rack, side, scan, beside.end))
      }
    }
  }

  spots
}

// A scanned bike may hold the sensor on until `end`, or until it's seen outside the side's three
// spaces.
fn spot_from_bike(rack: Rack, side: Side, scan: Scan, end: Moment) -> BlindSpot {
  moved = scans.during(rack.index.of_bike(scan.sticker), scan.at, end)
    .first_where(later => not side.reach.has(later.space))
  BlindSpot { until: moved?.at else end, doubt: :wide_neighbor }
}

// ## Which bikes are known to be wide

// Returns the stickers that any scan marked as wide, and those that were scanned in two
// neighboring, occupied spaces within a flicker. That counts wherever the bike stands later, so it
// has to be known before any rack is walked. `layout` has each rack's spaces.
pub fn known_wide(
  scanned: [Scan],
  layout: [List<Text>],
  index: ScanIndex,
  rules: Rules,
  spans_in: fn(Str) -> List<Span>,
) -> Set<Text> {
  var stickers = Set.of(scanned.filter(scan => scan.is_wide).map(scan => scan.sticker))
  for names in layout {
    for next in 1..names.size {
      doubles = double_scans(names[next - 1], names[next], index, rules)
      if doubles.is_empty() { continue }

      (left, right) = (spans_in(names[next - 1]), spans_in(names[next]))
      for scan in doubles {
        if were_both_occupied(left, right, scan, rules) { stickers.add(scan.sticker) }
      }
    }
  }

  stickers
}

// Returns the scans in either of two spaces whose bike was also scanned in the other.
fn double_scans(left: Str, right: Str, index: ScanIndex, rules: Rules) -> List<Scan> {
  index.in_space(left).filter(scan => was_also_in(scan, right, index, rules))
    + index.in_space(right).filter(scan => was_also_in(scan, left, index, rules))
}

// Whether there's a moment at which a scan may have been made, by the clocks, and neither sensor
// read really empty. A bike that was only moved along was never in both spaces at once.
fn were_both_occupied(left: [Span], right: [Span], scan: Scan, rules: Rules) -> Bool {
  // `between` leaves out a span that begins at `end`, but one that begins a whole flicker after the
  // scan still counts.
  (start, end) = (scan.at - rules.flicker, timeline.just_after(scan.at + rules.flicker))
  timeline.between(left, start, end).any(on_left => {
    not on_left.is_real_empty(rules.flicker)
      and timeline.between(right, max(start, on_left.start), min(end, on_left.end))
        .any(on_right => not on_right.is_real_empty(rules.flicker))
  })
}

// ## Terms for the claims

// Whether the runs follow each other with no hole or overlap, from the rack's start to `end`.
pub spec fn are_runs_of(found: [Run], spaces: [Space], end: Int) -> Bool {
  run_start(found, found.size) == end and every i in 0..found.size {
    found[i].first == run_start(found, i)
      and 0 <= found[i].first < found[i].end <= spaces.size
      and found[i].end - found[i].first <= 3
      and has_one_occupant_at_most(spaces, found[i].first, found[i].end)
  }
}

pub spec fn run_start(found: [Run], number: Int) -> Int {
  if 0 < number <= found.size { found[number - 1].end } else { 0 }
}

pub spec fn has_one_occupant_at_most(spaces: [Space], first: Int, end: Int) -> Bool {
  0 <= first <= end <= spaces.size
    and spaces[first..end].count(place => place.occupant is not none) <= 1
}
