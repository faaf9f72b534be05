// What may have hidden a scanned bike's trips, beyond the gaps in its own sensor's readings. Each
// doubt is a blind spot, and the bike's count starts at its first scan after all of them.
import ./faults
import ./racks { Rack, Run }
import ./scans { Scan }
import ./seals { Seal }
import ./space { Space }
import ./stay { BlindSpot, Doubt }
import ./timeline
import ./wide

// Returns the blind spots of a bike that stands in `run`, and was last scanned at `position`.
pub fn blind_spots(
  rack: Rack,
  run: Run,
  position: Int,
  sticker: Str,
  seal: Seal?,
) -> List<BlindSpot> {
  claim every i in run.first..run.end { covers_takeovers(result, rack.spaces[i].scans, sticker) }

  var spots = List<BlindSpot>()
  for other in run.first..run.end {
    invariant every i in run.first..other { covers_takeovers(spots, rack.spaces[i].scans, sticker) }

    place = rack.spaces[other]
    if spot_from_takeover(place, sticker) is some(spot) { spots.push(spot) }

    held_on = spots_from_holding_on(rack, run, other, sticker)
      .map(spot => spot.under(seal, rack.window.end))
    if other == position {
      spots.append(held_on)
    } else if spot_from_other_space(rack, place, sticker, held_on, seal) is some(spot) {
      spots.push(spot)
    }
  }

  if rack.spaces[position].taken_over_at() is some(until) {
    spots.push(BlindSpot { until, doubt: :scanned_late })
  }

  spots
}

// A fault or a wide neighbor could have held the sensor at `position` on while this bike was away.
fn spots_from_holding_on(rack: Rack, run: Run, position: Int, sticker: Str) -> List<BlindSpot> {
  var spots = List<BlindSpot>()
  if faults.is_stuck(rack, run, position) {
    spots.push(BlindSpot { until: rack.window.end, doubt: :stuck_sensor })
  }

  spots + wide.blind_spots(rack, position, sticker)
}

// A scan in a wide bike's other space can't start the count if that sensor has had a gap since, or
// may have been held on. The bike may have stood there, and moved over unnoticed.
fn spot_from_other_space(
  rack: Rack,
  place: Space,
  sticker: Str,
  held_on: [BlindSpot],
  seal: Seal?,
) -> BlindSpot? {
  spot = try stay.last_blind_spot(place.spans, held_on, seal, rack.rules, rack.window.end)
  scan = try place.scans.last_where(scan => scan.sticker == sticker and scan.at < spot.until)
  ruling_out(scan, spot.doubt)
}

// Nor can a scan that another bike's has followed in the same space. A wide bike may have given
// that space up, and moved over.
fn spot_from_takeover(place: Space, sticker: Str) -> BlindSpot? {
  claim every own in place.scans {
    if is_taken_over(own, place.scans, sticker) {
      result is some(spot) and own.at + 1us <= spot.until
    }
  }

  other = try place.scans.filter(scan => scan.sticker != sticker).max_by(scan => scan.at)
  earlier = place.scans.filter(scan => scan.sticker == sticker and scan.at <= other.at)
  ruling_out(try earlier.max_by(scan => scan.at), :scanned_late)
}

// A scan at the very end of a blind spot can start a count, so one that rules a scan out has to
// last just beyond it.
fn ruling_out(scan: Scan, doubt: Doubt) -> BlindSpot {
  BlindSpot { until: timeline.just_after(scan.at), doubt }
}

// ## Terms for the claims

// Whether `own` is a scan of the bike, and another bike's follows it.
spec fn is_taken_over(own: Scan, here: [Scan], sticker: Str) -> Bool {
  own.sticker == sticker and any other in here { other.sticker != sticker and own.at <= other.at }
}

pub spec fn covers_takeovers(spots: [BlindSpot], here: [Scan], sticker: Str) -> Bool {
  every own in here {
    if is_taken_over(own, here, sticker) {
      any spot in spots { own.at + 1us <= spot.until }
    }
  }
}
