// Plays out a rack hour by hour, where the truth is known, and checks the survey against it. The
// survey sees only what the sensors and the attendants would have.
import random
import ./helpers { at, day }
import ./faults { Fault }
import ./scans { Scan }
import ./scenes { Scene, bikes_in }
import ./survey { Aisle, Bike }
import ./timeline { Change, State, Window }

const hours = 240
const rack_size = 6
const all_positions = List.filled_by(rack_size, position => position)
const limit = 3 * day

// What a run may have, beyond the flickers, outages and marked wide bikes that they all have.
type Trouble =
  | old_bikes       // the rack was in use before the records begin
  | lagging_server  // the sensor server's records stop short of the list's time
  | three_spaces    // some wide bikes trip the sensors on both sides
  | unmarked_wide   // attendants mark a wide bike only now and then, or never
  | stuck_sensor    // a sensor stays on, whatever is there
  | blind_sensor    // a sensor reads empty, whatever is there
  | lost_sticker    // some bikes can't be scanned

type Rider {
  sticker: Text,
  favorite: Int,
  width: Int,  // with 2 it also trips the next space's sensor, and with 3 the one before too
  mean_stay: Int,  // in hours
  marks_in_four: Int,  // how many of its scans are marked wide
  has_sticker: Bool,
  parked_at: Int? = none,
  since: Moment = at(0s),
  untraced: List<Int> = [],  // the spaces that it left with no sign so far that it did
  is_scanned: Bool = false,  // since it last parked
  is_marked: Bool = false,   // since it last parked
  was_ever_marked: Bool = false,
  tripped_together: List<Int> = [],  // the sensors that were seen to come on as it parked
  seal: Text? = none,                // the one that's on it, intact
  has_snapped_seal: Bool = false,
}

fn Rider.trips(self, position: Int) -> Bool {
  own = @parked_at else return false
  position == own or (@width >= 2 and position == own + 1) or (@width == 3 and position == own - 1)
}

// Whether the records show that this bike is, or may be, what holds a sensor on.
fn Rider.is_known_to_trip(self, position: Int) -> Bool {
  @trips(position)
    and @is_scanned
    and (@parked_at == position or @was_ever_marked or @tripped_together.has(position))
}

type Condition = working | stuck | blind

type Sensor {
  condition: Condition = :working,
  was_blind: Bool = false,   // and hasn't noticed a bike since
  is_exposed: Bool = false,  // the records show what's wrong with it

  // The bikes that were scanned on it, and well away from it, since it stuck or last changed.
  seen_here: Set<Text> = Set(),
  seen_away: Set<Text> = Set(),

  last_seen: Text? = none,  // the bike that was last scanned on it, since it stuck or was last out
  swaps: Int = 0,           // how often the next scan there was of another bike

  // The bikes that were scanned on it since then, and whether each was then seen well away from it.
  went_away: Map<Text, Bool> = Map(),
}

type Garage {
  rng: random.Rng,
  troubles: List<Trouble>,
  now: Moment,
  recorded_until: Moment = at(0s),
  riders: List<Rider> = [],
  sensors: List<Sensor> = List.filled(rack_size, Sensor {}),
  changes: Map<Text, List<Change>> = Map(),
  scans: List<Scan> = [],
  missed_last_scan: List<Bool> = List.filled(rack_size, false),  // by position
  outage_hours_left: Int = 0,
  is_behind: Bool = false,
  sealing: random.Rng? = none,  // if attendants use seals, which change nothing else that happens
}

fn space_name(position: Int) -> Text { "A{position}" }
fn position_of(name: Str) -> Int { name[1..].to_int() else panic("not a space of ours") }

fn play(seed: u64, troubles: [Trouble], has_seals: Bool = false) -> Garage {
  now = if troubles.has(:old_bikes) { at(-2 * day) } else { at(0s) }
  var garage = Garage { rng: random.new(seed), troubles, now }
  if has_seals { garage.sealing = random.new(~seed) }
  for number in 0..7 {
    favorite = garage.rng.below(rack_size)
    var width = if garage.rng.below(5) == 0 { 2 } else { 1 }
    if troubles.has(:three_spaces) and garage.rng.below(4) == 0 { width = 3 }
    mean_stay = [4, 12, 60, 400][garage.rng.below(4)]
    marks_in_four = if troubles.has(:unmarked_wide) { garage.rng.below(2) } else { 4 }
    has_sticker = not (troubles.has(:lost_sticker) and width == 1 and garage.rng.below(3) == 0)
    garage.riders.push(Rider {
      sticker: "bike-{number}",
      favorite,
      width,
      mean_stay,
      marks_in_four,
      has_sticker,
    })
  }

  while garage.now < at(0s) { garage.play_hour() }

  // Of all that came before, the sensor server gives only each sensor's last change.
  for _, edit log in garage.changes {
    log.dedup_by(change => change.state)
    log = copy log.last_items(1)
  }

  // Any sensors that are on as the records begin may have come on together.
  for edit rider in garage.riders { rider.tripped_together = all_positions }

  // Until a round finds a bike on a blind sensor, the records are those of an empty space.
  while garage.now < at(1h * hours) or garage.riders.any(rider => garage.is_overlooked(rider)) {
    garage.play_hour()
  }

  garage.recorded_until = garage.now
  if troubles.has(:lagging_server) { garage.fall_behind() }

  garage.rng.shuffle(edit garage.scans)
  garage
}

fn Garage.is_overlooked(self, rider: Rider) -> Bool {
  sensor = @sensors[rider.parked_at else return false]
  sensor.condition == :blind and not sensor.is_exposed
}

fn Garage.play_hour(edit self) {
  @spoil_and_mend_sensors()
  @move_bikes(@now)
  @read_sensors(@now)
  @note_traces()
  if @now >= at(0s) and @rng.below(10) == 0 { @make_round(@now + 30m) }
  @now += 1h
}

// The lag is a flicker at most, or else bikes come and go while only some changes get through.
fn Garage.fall_behind(edit self) {
  if @rng.below(2) == 0 {
    @recorded_until -= 1s * @rng.between(1, 120)
    return
  }

  @is_behind = true
  for _ in 0..@rng.between(1, 30) { @play_hour() }

  recorded_until = @recorded_until
  for _, edit log in @changes {
    log.retain(change => change.at < recorded_until or @rng.below(2) == 0)
  }
}

// Riders mostly come back to the same space, which is the hardest case. One may take a space as
// another leaves it. A wide bike stays for a round, since until then nothing can tell that it's
// wide, and so does a bike on a blind sensor.
fn Garage.move_bikes(edit self, now: Moment) {
  for i in 0..@riders.size {
    rider = @riders[i]
    if rider.parked_at is some(position) {
      may_leave = (rider.is_scanned or rider.width == 1) and not @is_overlooked(rider)
      if may_leave and @rng.below(rider.mean_stay) == 0 {
        @riders[i].parked_at = none
        if @riders[i].seal.take() is not none { @riders[i].has_snapped_seal = true }
        @riders[i].untraced.push(position)
      }
    } else if @rng.below(4) == 0 {
      wanted = if @rng.below(5) == 0 { @rng.below(rack_size) } else { rider.favorite }
      if @riders.any(other => other.parked_at == wanted) { continue }
      if not rider.has_sticker and @sensors[wanted].condition == :blind { continue }
      if @would_seem_to_have_stayed(rider, wanted) { continue }
      @riders[i] = Rider {
        ..rider,
        parked_at: wanted,
        since: now,
        is_scanned: false,
        is_marked: false,
      }

      @riders[i].tripped_together =
        all_positions.filter(position => { @is_seen_empty(wanted) and @is_seen_empty(position) })
    }
  }
}

fn Garage.last_reading(self, position: Int) -> State? {
  @changes.get(space_name(position))?.last()?.state
}

fn Garage.is_seen_empty(self, position: Int) -> Bool {
  @last_reading(position) == :empty and not @sensors[position].was_blind
}

// Coming back beside the old space, under a sensor that's already on or next to one that's blind,
// looks like a wide bike that never moved.
fn Garage.would_seem_to_have_stayed(self, rider: Rider, wanted: Int) -> Bool {
  rider.untraced.any(left => {
    between = @sensors[min(left, wanted)..max(left, wanted) + 1]
    (left - wanted).abs() <= 2
      and (@last_reading(wanted) == :occupied or between.any(sensor => sensor.was_blind))
  })
}

fn Garage.spoil_and_mend_sensors(edit self) {
  if @is_behind { return }

  for position in 0..rack_size {
    match @sensors[position].condition {
      :working => {
        is_on = @last_reading(position) == :occupied

        // Nothing would ever be recorded of a bike with no sticker on a blind sensor.
        can_be_exposed = @riders.all(rider => rider.has_sticker or rider.parked_at != position)
        if @troubles.has(:stuck_sensor) and is_on and @rng.below(150) == 0 {
          @sensors[position].condition = :stuck
        } else if @troubles.has(:blind_sensor) and can_be_exposed and @rng.below(300) == 0 {
          @sensors[position] = Sensor { condition: :blind, was_blind: true }
        }
      }
      :stuck => if @rng.below(150) == 0 { @sensors[position] = Sensor {} }
      :blind => if @sensors[position].is_exposed and @rng.below(50) == 0 {
        @sensors[position] = Sensor { was_blind: true }
      }
    }
  }
}

fn Garage.read_sensors(edit self, now: Moment) {
  if @outage_hours_left > 0 {
    @outage_hours_left -= 1
  } else if @rng.below(150) == 0 {
    @outage_hours_left = 1 + @rng.below(20)
  }

  for position in 0..rack_size {
    edit log = @changes.get_or_insert(space_name(position), [])
    if @outage_hours_left > 0 {
      log.push(Change { at: now, state: :offline })
      @sensors[position].note_change()
      @sensors[position].last_seen = none
      @sensors[position].went_away = Map()
      continue
    }

    if @sensors[position].condition == :stuck {
      log.push(Change { at: now, state: :occupied })
      if @rng.below(50) == 0 {
        log.push(Change { at: now + 1s, state: :empty })
        log.push(Change { at: now + 9s, state: :occupied })
        @sensors[position].note_change()
      }

      continue
    }

    is_tripped =
      @sensors[position].condition == :working and @riders.any(rider => rider.trips(position))
    if is_tripped { @sensors[position].was_blind = false }

    state: State = if is_tripped { :occupied } else { :empty }
    log.push(Change { at: now, state })

    // Pushing a bike in makes its sensor flicker, and so does chance.
    is_arrival = @riders.any(rider => rider.parked_at == position and rider.since == now)
    if is_arrival or @rng.below(20) == 0 {
      log.push(Change { at: now + 1s, state: if is_tripped { :empty } else { :occupied } })
      log.push(Change { at: now + 1s * @rng.between(2, 100), state })
    }
  }
}

// If a fault or other bikes hold a sensor on for a whole trip and nothing shows that, the records
// are exactly those of a bike that stayed. No survey could tell, so riders don't make such trips.
fn Garage.note_traces(edit self) {
  for position in 0..rack_size {
    if @last_reading(position) != :occupied
        or @sensors[position].is_exposed
        or @riders.any(rider => rider.is_known_to_trip(position)) {
      for edit rider in @riders { rider.untraced.retain(left => left != position) }
    }
  }
}

fn Garage.make_round(edit self, now: Moment) {
  for edit rider in @riders {
    position = rider.parked_at else continue
    if not rider.has_sticker or @rng.below(10) == 0 { continue }

    is_wide = rider.width > 1 and (rider.marks_in_four == 4 or @rng.below(4) < rider.marks_in_four)
    var scan = Scan { sticker: rider.sticker, space: space_name(position), at: now, is_wide }
    if edit @sealing is some(rng) { rider.look_at_seal(edit scan, edit rng) }
    @scans.push(scan)
    rider.is_scanned = true
    if is_wide {
      rider.is_marked = true
      rider.was_ever_marked = true
    }

    is_recorded = @outage_hours_left == 0 and not @is_behind
    @missed_last_scan[position] = is_recorded and @sensors[position].condition == :blind
    if is_recorded {
      for other, edit sensor in @sensors { sensor.note_scan(rider.sticker, position - other) }
    }
  }
}

// An attendant may overlook the seal, or put on a new one and not say that the last had snapped.
// Different bikes get the same numbers.
fn Rider.look_at_seal(edit self, edit scan: Scan, edit rng: random.Rng) {
  if rng.below(5) == 0 { return }

  scan.is_seal_broken = @has_snapped_seal and rng.below(3) > 0
  @has_snapped_seal = false
  if @seal is none and rng.below(3) > 0 { @seal = "S{scan.at.seconds()}" }
  if @seal is some(number) { scan = helpers.sealed(scan, number) }
}

// A bike has been scanned `distance` spaces along. A near one might be a wide bike's other end.
fn Sensor.note_scan(edit self, sticker: Str, distance: Int) {
  if @condition == :blind and distance == 0 { @is_exposed = true }
  if @condition != :stuck { return }
  if distance == 0 {
    @seen_here.add(sticker)
    if @last_seen is some(previous) and previous != sticker { @swaps += 1 }
    @last_seen = sticker

    // A sensor that works does more than flicker while a bike goes away and comes back.
    if @went_away.get(sticker) == true { @is_exposed = true }
    @went_away[sticker] = false
  }

  if distance.abs() > 2 {
    @seen_away.add(sticker)
    if @went_away.has(sticker) { @went_away[sticker] = true }
  }

  // Under one continuous reading of a sensor that works, no bike comes or goes.
  if @seen_here.size > 1 or @seen_here.has_any(@seen_away) { @is_exposed = true }

  // One bike may take another's place in a flicker, but that doesn't happen twice.
  if @swaps >= 2 { @is_exposed = true }
}

fn Sensor.note_change(edit self) {
  @seen_here = Set()
  @seen_away = Set()
}

// Returns what the two servers would have said.
fn Garage.scene(self) -> Scene {
  names = List.filled_by(rack_size, position => space_name(position))
  Scene {
    aisles: [Aisle { name: "A", racks: [names] }],
    changes: @changes,
    scans: @scans,
    now: @now,
    lag: @now - @recorded_until,
  }
}

fn Garage.listed(self, over: Duration) -> List<Bike> { bikes_in(@scene().findings(over)) }

// Returns each sensor's listed fault, by position.
fn Garage.listed_faults(self) -> List<Fault?> {
  var found = List<Fault?>.filled(rack_size, none)
  for finding in @scene().findings(limit) {
    if finding is :sensor(name, fault) { found[position_of(name)] = fault }
  }

  found
}

// Whether a space has no bike of its own, and the records show whose bike trips its sensor.
fn Garage.is_known_overhang(self, name: Str) -> Bool {
  position = position_of(name)
  not @riders.any(rider => rider.parked_at == position) and @riders.any(rider => {
    is_seen = rider.tripped_together.has(position) and rider.since < @recorded_until
    rider.trips(position) and (rider.is_marked or (rider.is_scanned and is_seen))
  })
}

// Returns how many bikes were proved overdue.
fn check_against_truth(garage: Garage) -> Int {
  now = garage.now
  bikes = garage.listed(0s)

  stickers = bikes.filter_map(bike => bike.sticker)
  spaces = bikes.flat_map(bike => bike.spaces)
  expect Set.of(stickers).size == stickers.size and Set.of(spaces).size == spaces.size

  // Nor is a bike listed again without its sticker, in a space that it only reaches into.
  expect bikes.all(bike => {
    bike.sticker is not none or not bike.spaces.all(name => garage.is_known_overhang(name))
  })

  for position, fault in garage.listed_faults() {
    sensor = garage.sensors[position]
    if sensor.condition == :stuck and sensor.is_exposed { expect fault is not none }
    if fault is not some(:offline(_)) {
      expect (fault is some(:missed_bike(_))) == garage.missed_last_scan[position]
    }
  }

  var proved = 0
  for rider in garage.riders {
    position = rider.parked_at else continue

    // Scanned or not, a bike that's over the limit has an attendant sent to its space.
    if now - rider.since > limit {
      expect garage.listed(limit).any(bike => bike.spaces.has(space_name(position)))
    }

    entry = bikes.first_where(
      bike => bike.sticker == rider.sticker and bike.spaces.has(space_name(position))
    )
    expect entry is not none or not rider.is_scanned

    // An attendant who follows the list would find this sticker, and tag the bike if it says so.
    bike = entry else continue
    expect bike.stay.shortest <= now - rider.since <= (bike.stay.longest else forever)
    if bike.stay.verdict(limit) == :overdue { proved += 1 }

    // Nor is a bike tagged too soon by an attendant who finds its seal intact.
    if bike.stay.seal is some(seal) and seal.number == rider.seal {
      expect seal.worn_for <= now - rider.since
    }

    if now - rider.since > limit {
      expect garage.listed(limit).any(other => other.sticker == rider.sticker)
    }
  }

  proved
}

test "each bike's true stay is between its shortest and its longest" (seed: u64) {
  _ = check_against_truth(play(seed, []))
}

test "the bounds hold with each kind of trouble" (seed: u64) {
  _ = check_against_truth(play(seed, [each(Trouble.all)]))
}

fn check_with_several_troubles(seed: u64) {
  var rng = random.new(seed)
  _ = check_against_truth(play(seed, Trouble.all.filter(_ => rng.below(3) > 0)))
}

test "the bounds hold with several kinds of trouble at once" (seed: u64) {
  check_with_several_troubles(seed)
}

test "the bounds hold in a rack where a wide bike moves over and another takes its space" {
  check_with_several_troubles(12_669_195_694_363_946_761)
}

test "the simulated racks do have overstays that get proved" {
  var proved = 0
  for seed in 0..100 { proved += check_against_truth(play(u64(seed), [])) }
  expect proved >= 30
}

// Whether the trouble is still there to be dealt with when the list is made.
fn Garage.ends_with(self, trouble: Trouble) -> Bool {
  parked = @riders.filter(rider => rider.parked_at is not none)
  match trouble {
    :old_bikes => parked.any(rider => rider.since < at(0s))
    :lagging_server => parked.any(rider => rider.since >= @recorded_until)
    :three_spaces => parked.any(rider => rider.width == 3 and rider.is_scanned)
    :lost_sticker => parked.any(rider => not rider.has_sticker and @now - rider.since > limit)
    :unmarked_wide =>
      parked.any(rider => rider.width > 1 and rider.is_scanned and not rider.is_marked)
    :stuck_sensor | :blind_sensor =>
      parked.any(rider => @sensors[rider.parked_at else 0].is_exposed)
  }
}

test "each kind of trouble does happen, and overstays still get proved" {
  trouble = each(Trouble.all)
  var troubled = 0, proved = 0
  for seed in 0..50 {
    garage = play(u64(seed), [trouble])
    if garage.ends_with(trouble) { troubled += 1 }
    proved += check_against_truth(garage)
  }

  expect troubled >= 10 and proved >= 5
}

// Adds lone flickers to the occupied readings. They come on the hour, as the bikes do.
fn Garage.add_flickers(edit self) {
  window = Window { start: at(0s), recorded_until: @recorded_until, end: @now }
  for _, edit log in @changes {
    for span in timeline.spans_of(log, window) {
      for hour in 1..hours {
        start = at(1h * hour)
        is_lone = span.start + 10m < start < span.end - 10m
        if span.state != :occupied or not is_lone or @rng.below(4) > 0 { continue }

        log.push(Change { at: start, state: if @rng.below(2) == 0 { :empty } else { :offline } })
        log.push(Change { at: start + 1s * @rng.between(1, 120), state: :occupied })
      }
    }
  }
}

test "more flickers, empty or offline, never shorten a count or make it too long" (seed: u64) {
  var garage = play(seed, [])
  before = garage.listed(0s)
  garage.add_flickers()
  _ = check_against_truth(garage)

  after = garage.listed(0s)
  for bike in before.filter(bike => bike.stay.shortest > 0s) {
    expect after.any(
      same => same.sticker == bike.sticker and same.stay.shortest >= bike.stay.shortest
    )
  }
}

// ## Seals

fn play_with_seals(seed: u64) -> Garage {
  var rng = random.new(seed)
  play(seed, Trouble.all.filter(_ => rng.below(3) == 0), has_seals: true)
}

test "the bounds hold when attendants use seals" (seed: u64) {
  _ = check_against_truth(play_with_seals(seed))
}

test "seals do prove more overstays, and send attendants to check others" {
  var without = 0, with_seals = 0, to_check = 0
  for seed in 0..50 {
    garage = play(u64(seed), [], has_seals: true)
    without += check_against_truth(play(u64(seed), []))
    with_seals += check_against_truth(garage)
    to_check += garage.listed(limit).count(bike => bike.stay.verdict(limit) == :check)
  }

  expect with_seals >= without + 5 and to_check >= 5
}

test "asking for the bikes to seal adds just those, and lists no space twice" (seed: u64) {
  garage = play_with_seals(seed)
  findings = garage.scene().findings(limit, seal_after: day)
  expect findings.filter(finding => {
    finding is not :bike(bike) or bike.stay.verdict(limit) != :within_limit
  }) == garage.scene().findings(limit)

  bikes = bikes_in(findings)
  spaces = bikes.flat_map(bike => bike.spaces)
  expect Set.of(spaces).size == spaces.size

  to_seal = bikes.filter(bike => bike.stay.verdict(limit) == :within_limit)
  unsealed = garage.listed(0s).filter(bike => {
    bike.sticker is not none
      and bike.stay.seal is none
      and day < (bike.stay.longest else forever) <= limit
  })

  expect to_seal.map(bike => bike.sticker) == unsealed.map(bike => bike.sticker)
}
