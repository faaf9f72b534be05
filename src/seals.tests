// Draws the history of one bike, which is scanned at noon every day, and compares its row with a
// plain model of the rules for seals.
import ./helpers { at, day, scan_of, sealed }
import ./scenes { Scene }
import ./stay { WornSeal }
import ./timeline { State }

// What happens before the day's scan. The last two are in an outage, which keeps them from showing
// a stuck sensor.
type Morning =
  | quiet
  | flicker
  | burst
  | outage
  | outage_past_noon
  | real_empty
  | seen_elsewhere
  | other_bike

// The readings from 01:00 on, after which the sensor reads occupied.
table readings_of(morning: Morning) -> List<(State, Duration)> {
  :quiet                                    => []
  :flicker                                  => [(:empty, 2m)]
  :burst                                    => [(:empty, 1m), (:occupied, 10s), (:empty, 61s)]
  :outage or :seen_elsewhere or :other_bike => [(:offline, 2h)]
  :outage_past_noon                         => [(:offline, 12h)]
  :real_empty                               => [(:empty, 2h)]
}

table Noon        | number: Str? | is_broken: Bool {
  plain           | none         | false
  first_seal      | "S1"         | false
  second_seal     | "S2"         | false
  snapped         | none         | true
  snapped_renewed | "S1"         | true
}

type Model {
  scanned_at: List<Moment> = [],
  gaps: List<(Moment, Moment)> = [],
  shortest_from: Moment = at(0s),
  longest_from: Moment? = none,
  seal: Seal? = none,
  is_stuck: Bool = false,
}

fn Model.restart(edit self, moment: Moment) {
  @shortest_from = moment
  @longest_from = moment
  @seal = none
}

fn Model.scan(edit self, noon: Noon, moment: Moment) {
  @scanned_at.push(moment)
  is_other_number = @seal is some(worn) and noon.number is some(number) and number != worn.number
  if noon.is_broken or is_other_number {
    @shortest_from = moment
    if @seal.take() is some(worn) {
      @longest_from = worn.last
      if not @gaps.any(((start, end)) => start < moment and end > worn.last) { @is_stuck = true }
    }
  }

  if noon.number is some(number) {
    @seal = Seal { number, first: @seal?.first else moment, last: moment }
  }
}

fn Model.shortest(self, now: Moment) -> Duration {
  if @is_stuck { return 0s }

  var earliest = @shortest_from
  for (start, end) in @gaps {
    if @seal is some(worn) and worn.first <= end <= worn.last {
      if start < worn.first { earliest = max(earliest, worn.first) }
    } else {
      earliest = max(earliest, end)
    }
  }

  now - (@scanned_at.first_where(moment => moment >= earliest) else now)
}

fn check_against_model(days: [(Morning, Noon)]) {
  var scene = Scene.one_space(), model = Model {}
  for today, (morning, noon) in days {
    readings = readings_of(morning)
    scene.interrupt("A1", day * today + 1h, readings)

    start = at(day * today + 1h)
    end = start + readings.sum(((_, length)) => length)
    match morning {
      :quiet | :flicker => {}
      :burst | :outage | :outage_past_noon => model.gaps.push((start, end))
      :real_empty => {
        model.restart(end)
        model.is_stuck = false
      }
      :seen_elsewhere | :other_bike => {
        (sticker, name) = if morning == :other_bike { ("y", "A1") } else { ("x", "street") }
        scene.scans.push(sealed(scan_of(sticker, name, day * today + 2h), "S1"))
        model.restart(start + 1h)
      }
    }

    scan = Scan { ..scan_of("x", "A1", day * today + 12h), is_seal_broken: noon.is_broken }
    scene.scans.push(if noon.number is some(number) { sealed(scan, number) } else { scan })
    model.scan(noon, scan.at)

    now = at(day * (today + 1))
    scene.now = now
    findings = scene.findings(0s)
    :bike(bike) = findings[0] else panic("the bike has no row")
    expect findings.has(:sensor("A1", :stuck)) == model.is_stuck
    expect bike.stay.shortest == model.shortest(now)
    expect bike.stay.longest == model.longest_from.map(moment => now - moment)
    expect bike.stay.seal
      == model.seal.map(worn => WornSeal { number: worn.number, worn_for: now - worn.first })
  }
}

test "a bike's stays, its seal and its sensor are as the model says" (days: List<(Morning, Noon)>) {
  check_against_model(days)
}

test "they are so on any two days after the bike was sealed" {
  for second in Morning.all {
    for third in Morning.all {
      for seen in Noon.all {
        for seen_next in Noon.all {
          check_against_model([
            (:quiet, :plain),
            (:quiet, :first_seal),
            (second, seen),
            (third, seen_next),
          ])
        }
      }
    }
  }
}
