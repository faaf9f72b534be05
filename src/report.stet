// Words the survey's findings as a walking list.
import printf
import time
import unicode
import ./faults { Fault }
import ./stay { Doubt, Rules, Stay }
import ./survey { AisleFindings, Bike, Finding }
import ./timeline { Window }

pub fn walking_list(walk: [AisleFindings], window: Window, rules: Rules) -> Text {
  limit = (rules.limit / 24h).with_noun("day", "days")
  var text = "Walking list for {minute(window.end)}, with a limit of {limit}\n"
  if window.end - window.recorded_until > rules.flicker {
    text.add(
      "The sensor records stop at {minute(window.recorded_until)}, so no stay can be proved.\n"
    )
  }

  for aisle in walk {
    text.add("\nAisle {printf.replace_control_chars(aisle.aisle)}\n")
    rows = aisle.findings.map(finding => row(finding, rules))
    for line in unicode.format_table(rows, []).lines() { text.add("  {line}\n") }
  }

  text + "\n{totals(walk, rules)}\n"
}

fn totals(walk: [AisleFindings], rules: Rules) -> Text {
  kinds = walk.flat_map(aisle => aisle.findings.filter_map(finding => {
    if finding is :bike(bike) { some(kind_of(bike.stay, rules)) } else { none }
  }))

  overdue = kinds.count(kind => kind == :overdue)
  doubtful = kinds.count(kind => kind == :doubtful)
  to_check = kinds.count(kind => kind == :check)
  to_seal = kinds.count(kind => kind == :seal)
  sensors = walk.sum(aisle => aisle.findings.size) - kinds.size
  suspects = sensors.with_noun("suspect sensor", "suspect sensors")
  var line = "{overdue} overdue, {doubtful} doubtful, {suspects}"
  if to_check > 0 { line.add(", {to_check} to check") }
  if to_seal > 0 { line.add(", {to_seal} to seal") }
  line
}

type RowKind = overdue | check | doubtful | seal

fn kind_of(measured: Stay, rules: Rules) -> RowKind {
  if measured.needs_seal(rules) { return :seal }
  match measured.verdict(rules.limit) {
    :overdue => :overdue
    :check => :check
    :doubtful | :within_limit => :doubtful
  }
}

fn row(finding: Finding, rules: Rules) -> List<Text> {
  match finding {
    :bike(bike) => bike_row(bike, rules)
    :sensor(space, fault) => [space, "sensor", "", "", describe(fault)]
  }
}

fn bike_row(bike: Bike, rules: Rules) -> List<Text> {
  claim (result[1] == "OVERDUE") == (bike.stay.shortest > rules.limit)
  claim (result[1] == "CHECK") == (bike.stay.verdict(rules.limit) == :check)

  spaces = bike.spaces.join("+")
  sticker: Text = bike.sticker else "?"
  stays = bounds(bike.stay)
  advice = bike.stay.seal.map(seal => "tag it if seal {seal.number} is intact") else ""
  match kind_of(bike.stay, rules) {
    :overdue => [spaces, "OVERDUE", sticker, stays, advice]
    :check => [spaces, "CHECK", sticker, stays, advice]
    :doubtful => [spaces, "doubtful", sticker, stays, explain(bike.stay.doubt)]
    :seal => [spaces, "seal", sticker, stays]
  }
}

table explain(doubt: Doubt) -> Str {
  :unscanned     => "no scan says which bike this is"
  :scanned_late  => "not scanned here early enough"
  :outage        => "could have left while the sensor was out"
  :flickering    => "could have left while the sensor flickered"
  :stuck_sensor  => "the sensor may be stuck"
  :wide_neighbor => "a wide neighbor may have held the sensor on"
}

fn describe(fault: Fault) -> Text {
  match fault {
    :offline(since) => "offline since {minute(since)}"
    :missed_bike(scanned_at) => "read empty under a bike at {minute(scanned_at)}"
    :stuck => "stayed occupied when a bike came or left"
    :flickering(times) => "flickered {times} times in the last day"
  }
}

// Each bound is rounded outward, so that what's printed is still true.
fn bounds(measured: Stay) -> Text {
  shortest = days_and_hours(measured.shortest.round_down(1h))
  longest = measured.longest else return "{shortest} or more"
  "{shortest} to {days_and_hours(longest.round_up(1h))}"
}

fn days_and_hours(length: Duration) -> Text { "{length / 24h}d {length / 1h % 24}h" }

fn minute(moment: Moment) -> Text {
  "{time.format(moment).first_bytes(16).replace("T", " ")} UTC"
}
