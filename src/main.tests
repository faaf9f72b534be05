// These tests run the real main against fakes of the two servers, on 2027-03-01 at 09:00 UTC.
import server/scenarios {
  Behavior, FakeResponse, PeerRequest, Peers, checkpoint, peer_address, run_command, set_peer,
  set_peer_behavior,
}
import ./helpers { Reading, a1_from_day_1, at, day }
import ./timeline { State }

with scenarios

const layout = `[{"name": "A", "racks": [["A1", "A2", "A3"]]}]`

// A1's bike never leaves. A2's is a commuter's, whose only recorded trip is on the last page.
const changes: List<Text> = [
  `{"space": "A1", "at": "2026-11-01T00:00:00Z", "state": "empty"}`,
  `{"space": "A2", "at": "2026-11-01T00:00:00Z", "state": "occupied"}`,
  `{"space": "A3", "at": "2026-11-01T00:00:00Z", "state": "empty"}`,
  `{"space": "A1", "at": "2027-01-20T10:30:00+01:00", "state": "occupied"}`,
  `{"space": "A2", "at": "2027-02-27T17:00:00Z", "state": "empty"}`,
  `{"space": "A2", "at": "2027-02-28T08:00:00Z", "state": "occupied"}`,
]

const scans: List<Text> = [
  `{"sticker": "wreck", "space": "A1", "at": "2027-01-21T09:00:00Z"}`,
  `{"sticker": "commuter", "space": "A2", "at": "2027-01-21T09:00:05Z"}`,
  `{"sticker": "commuter", "space": "A2", "at": "2027-02-28T09:00:00Z"}`,
]

const expected_list = """
  Walking list for 2027-03-01 09:00 UTC, with a limit of 28 days

  Aisle A
    A1  OVERDUE  wreck  39d 0h to 40d 0h

  1 overdue, 0 doubtful, 0 suspect sensors

  """

shared type Servers { queries: List<Text> = [] }

Servers is Peers {
  fn respond(edit self, request: PeerRequest) -> FakeResponse {
    // Each token goes to its own server and no other.
    expect request.header("authorization") == "Bearer placeholder-{request.peer}"

    if request.query.get("from") is some(start) {
      @queries.push_unique("{start} {request.query.get("until") else ""}")
    }

    match request.route {
      ["GET", "garage"] => FakeResponse { body: garage("{request.at}", layout) }
      ["GET", "changes"] => page(changes, request)
      ["GET", "scans"] => page(scans, request)
      else => FakeResponse { status: 404 }
    }
  }
}

with Peers = Servers {}

fn garage(recorded_until: Str, aisles: Str) -> Text {
  "\{\"recorded_until\": \"{recorded_until}\", \"aisles\": {aisles}}"
}

// Sends two items at a time. The cursor has characters that a URL has to escape, and a blank one is
// like none.
fn page(items: [Text], request: PeerRequest) -> FakeResponse {
  cursor = request.query.get("cursor") else ""
  first = if cursor == "" {
    0
  } else {
    cursor.trim_prefix("+&").to_int() else panic("not a cursor of ours")
  }

  next = if first + 2 < items.size { "\"+&{first + 2}\"" } else { "null" }
  FakeResponse {
    body: "\{\"items\": [{items[first..].first_items(2).join(",")}], \"next\": {next}}",
  }
}

fn with_servers(scene: fn()) {
  variables: [Str] = [
    "SENSORS_URL={peer_address("sensors")}",
    "SENSORS_TOKEN=placeholder-sensors",
    "SCANS_URL={peer_address("scans")}",
    "SCANS_TOKEN=placeholder-scans",
  ]
  scenarios.run(main, autostart: false, settings: variables, scene)
}

fn expect_refusal(arguments: Str, exit_code: Int, message: Str) {
  run = run_command(arguments)
  expect run.stderr.contains(message)
  expect run.exit_code == exit_code and run.stdout == ""
}

test "it reads every page, and lists the wreck but not the commuter" {
  with_servers(() => {
    run = run_command("")
    expect run.stdout == expected_list
    expect run.exit_code == 0 and run.stderr == ""
  })
}

test "an earlier list ignores what happened later" {
  with_servers(() => {
    run = run_command("--at 2027-02-05T09:00:00Z --limit 14")
    expect run.stdout.contains("A2  OVERDUE  commuter  14d 23h or more")
    expect Peers.queries == ["2026-12-25T09:00:00.000Z 2027-02-05T09:00:00.000Z"]
  })
}

test "a sensor server that has fallen behind proves nothing" {
  with_servers(() => {
    body = garage(each("2027-03-01T06:00:00Z", "1999-01-01T00:00:00Z"), layout)
    set_peer_behavior("sensors", Behavior { path: "/garage", body })
    run = run_command("")
    expect run.stdout.contains("records stop") and run.stdout.contains("\n0 overdue")
    expect run.stdout.contains(" 0 suspect sensors")
  })
}

test "whatever fails, it prints the whole list or none of it" {
  with_servers(() => {
    run = simulate(() => run_command("--at 2027-03-01T09:00:00Z"))
    expect run.stdout == if run.exit_code == 0 { expected_list } else { "" }
  })
}

test "a server that keeps failing is tried three times" {
  with_servers(() => {
    set_peer("scans", :status(503))
    since = checkpoint()
    expect_refusal("", 1, "can't read the attendants' server")
    expect since.outgoing_calls("GET /scans").size == 3
  })
}

test "a reply that makes no sense is refused" {
  (peer, path, body, message) = each(
    ("sensors", "/changes", `{"items": [], "next": "+&0"}`, "circle"),
    ("sensors", "/changes", `{"error": "busy"}`, "items"),
    (
      "sensors",
      "/changes",
      `{"items": [{"space": "A1", "at": "2027-02-01T00:00:00Z", "state": "ajar"}]}`,
      "state",
    ),
    (
      "sensors",
      "/garage",
      `{"recorded_until": "2027-03-01T09:00:00Z", "aisles": [{"name": "A", "racks": [["A1"], ["A1"]]}]}`,
      "twice",
    ),
    (
      "scans",
      "/scans",
      `{"items": [{"sticker": " ", "space": "A1", "at": "2027-02-01T00:00:00Z"}]}`,
      "blank",
    ),
  )
  with_servers(() => {
    set_peer_behavior(peer, Behavior { path, body })
    expect_refusal("", 1, message)
  })
}

test "wrong options are refused" {
  with_servers(() => {
    expect_refusal("--limit 0", 2, "--limit")
    expect_refusal("--history 28", 2, "--history must be longer")
    expect_refusal("--flicker=-1s", 2, "--flicker")
    expect_refusal("--at yesterday", 2, "--at")
  })
}

test "a missing setting is named" {
  scenarios.run(main, autostart: false, () => expect_refusal("", 2, "SENSORS_URL"))
}

test "an attendant's mark reaches the list" {
  with_servers(() => {
    body =
      `{"items": [{"sticker": "cargo", "space": "A1", "at": "2027-01-21T09:00:00Z", "wide": true}]}`
    set_peer_behavior("scans", Behavior { body })
    expect run_command("--at 2027-02-25T09:00:00Z").stdout.contains("A1+A2  OVERDUE  cargo")
  })
}

// The proofs begin at the decoded records, so these follow each kind of record in from the wire.

test "the sensor server's empty periods and outages reach the list, with ties in their order" {
  (state, until, expected) = each(
    ("empty", "09:02:00", "A1 OVERDUE wreck 39d 0h to 40d 0h"),
    ("empty", "09:02:00.001", ""),
    ("offline", "09:02:00", "A1 OVERDUE wreck 39d 0h to 40d 0h"),
    (
      "offline",
      "09:02:00.001",
      "A1 doubtful wreck 0d 0h to 40d 0h could have left while the sensor was out",
    ),
    ("offline", "09:00:00", "A1 OVERDUE wreck 39d 0h to 40d 0h"),
  )
  more: List<Text> = [
    "\{\"space\": \"A1\", \"at\": \"2027-02-20T09:00:00Z\", \"state\": \"{state}\"}",
    "\{\"space\": \"A1\", \"at\": \"2027-02-20T{until}Z\", \"state\": \"occupied\"}",
  ]
  with_servers(() => {
    set_peer_behavior("sensors", Behavior { path: "/changes", body: one_page(changes + more) })
    expect rows_of(printed_list("--at 2027-03-01T09:00:00Z")).join("\n") == expected
  })
}

test "a sighting elsewhere reaches the list, unless it's after the list's time" {
  gone: List<Text> = ["A1 doubtful ? 0d 0h to 39d 0h no scan says which bike this is", a1_is_stuck]
  still_there: List<Text> = ["A1 OVERDUE wreck 39d 0h to 40d 0h"]
  (delay, expected) = each((0s, gone), (1s, still_there))
  more = [scan_item("wreck", "street", 59 * day + 9h + delay)]
  with_servers(() => {
    set_peer_behavior("scans", Behavior { path: "/scans", body: one_page(scans + more) })
    expect rows_of(printed_list("--at 2027-03-01T09:00:00Z")) == expected
  })
}

test "a lag counts as an outage once it's longer than the flicker that was asked for" {
  (options, overdue) = each(("", 0), ("--flicker 3m", 1))
  with_servers(() => {
    body = garage("2027-03-01T08:57:00Z", layout)
    set_peer_behavior("sensors", Behavior { path: "/garage", body })
    run = run_command("--at 2027-03-01T09:00:00Z {options}")
    expect run.stdout.contains("\n{overdue} overdue, {1 - overdue} doubtful")
  })
}

test "--history says how far back to read" {
  with_servers(() => {
    expect run_command("--at 2027-03-01T09:00:00Z --history 30").exit_code == 0
    expect Peers.queries == ["2027-01-30T09:00:00.000Z 2027-03-01T09:00:00.000Z"]
  })
}

// ## Whole lists on day 60, which is 2027-03-02

const day_60 = at(60 * day)

// Any other fields are written out, as in `"seal": "S1"`.
fn scan_item(sticker: Str, name: Str, offset: Duration, fields: Str = "") -> Text {
  rest = if fields == "" { "" } else { ", {fields}" }
  "\{\"sticker\": \"{sticker}\", \"space\": \"{name}\", \"at\": \"{at(offset)}\"{rest}}"
}

const marked = `"wide": true`
const a1_is_stuck = "A1 sensor stayed occupied when a bike came or left"

// Serves a rack of A1 to A4, and B1 in another. They read empty from day -40 until `readings` say
// otherwise. The sensor records stop `lag` before day 60.
fn with_rack(readings: [Reading], scanned: [Text], lag: Duration, scene: fn()) {
  all_empty = ["A1", "A2", "A3", "A4", "B1"].map(name => (name, -40 * day, State.empty))
  reported = (all_empty + readings).map(((name, offset, state)) => {
    "\{\"space\": \"{name}\", \"at\": \"{at(offset)}\", \"state\": \"{state.name}\"}"
  })

  with_servers(() => {
    body = garage("{day_60 - lag}", `[{"name": "A", "racks": [["A1", "A2", "A3", "A4"], ["B1"]]}]`)
    set_peer_behavior("sensors", Behavior { path: "/garage", body })
    set_peer_behavior("sensors", Behavior { path: "/changes", body: one_page(reported) })
    set_peer_behavior("scans", Behavior { path: "/scans", body: one_page(scanned) })
    scene()
  })
}

fn one_page(items: [Text]) -> Text { "\{\"items\": [{items.join(",")}]}" }

fn printed_list(arguments: Str) -> Text {
  run = run_command(arguments)
  expect run.exit_code == 0 and run.stderr == ""
  run.stdout
}

fn rows_of(list: Str) -> List<Text> {
  list.lines().filter(line => line.starts_with("  ")).map(row => row.words().list().join(" "))
}

fn expect_rows(readings: [Reading], scanned: [Text], expected: [Text]) {
  with_rack(readings, scanned, 0s, () => {
    expect rows_of(printed_list("--at {day_60}")) == expected
  })
}

const scanned_once_in_a2: List<Text> = [
  scan_item("w", "A1", 2 * day, marked),
  scan_item("w", "A1", 44 * day, marked),
  scan_item("w", "A2", 44 * day + 10s, marked),
  scan_item("w", "A1", 58 * day, marked),
]

test "a wide wreck keeps its row when its second space reads empty for a while" {
  expect_rows(
    [
      ("A1", day, :occupied),
      ("A2", day, :occupied),
      ("A2", 50 * day, :empty),
      ("A2", 50 * day + 5m, :occupied),
    ],
    scanned_once_in_a2,
    ["A1+A2 doubtful w 2d 0h to 59d 0h could have left while the sensor flickered"],
  )
}

test "a wide wreck keeps its row when another bike is scanned in its second space" {
  expect_rows(a1_and_a2_from_day_1, scanned_once_in_a2 + [scan_item("c", "A2", 52 * day)], [
    "A1 doubtful w 0d 0h to 59d 0h the sensor may be stuck",
    a1_is_stuck,
    "A2 sensor stayed occupied when a bike came or left",
  ])
}

test "a narrow bike that was scanned next door had moved, which cuts both its stays" {
  expect_rows(
    [("A1", day, :occupied), ("A2", 40 * day, :occupied), ("A2", 50 * day, :empty)],
    [scan_item("n", "A1", 2 * day), scan_item("n", "A2", 44 * day), scan_item("n", "A1", 58 * day)],
    [a1_is_stuck],
  )
}

// A1 reads occupied from day 1, but for a break on day 5 and a flicker on day 12.
fn with_two_breaks(state: State, length: Duration) -> List<Reading> {
  [
    ("A1", day, :occupied),
    ("A1", 5 * day, state),
    ("A1", 5 * day + length, :occupied),
    ("A1", 12 * day, :empty),
    ("A1", 12 * day + 10s, :occupied),
  ]
}

const three_in_turn: List<Text> = [
  scan_item("a", "A1", 2 * day),
  scan_item("b", "A1", 9 * day),
  scan_item("c", "A1", 16 * day),
  scan_item("c", "A1", 58 * day),
]

test "a sensor that only flickered through two changes of bike is stuck" {
  expect_rows(with_two_breaks(:empty, 10s), three_in_turn, [
    "A1 doubtful c 0d 0h to 51d 0h the sensor may be stuck",
    a1_is_stuck,
  ])
}

test "one change of bike in a flicker may be a quick swap, even after another in an outage" {
  expected: List<Text> = ["A1 OVERDUE c 44d 0h to 51d 0h"]
  if each(true, false) {
    expect_rows(with_two_breaks(:empty, 10s), three_in_turn[1..], expected)
  } else {
    expect_rows(with_two_breaks(:offline, 1h), three_in_turn, expected)
  }
}

test "a stuck sensor is trusted again once the scan that exposed it has left the history" {
  scanned = [scan_item("x", "A1", 2 * day), scan_item("c", "A1", 3 * day)]
  with_rack(a1_from_day_1, scanned, 0s, () => {
    expect rows_of(printed_list("--at {day_60} --history 58"))
      == ["A1 doubtful c 0d 0h to 58d 0h the sensor may be stuck", a1_is_stuck]
    expect rows_of(printed_list("--at {day_60} --history 57")) == ["A1 OVERDUE c 57d 0h to 59d 0h"]
  })
}

// The program takes a few milliseconds to start, so it reads the clock just short of day 60.
fn list_without_at(arguments: Str = "") -> Text {
  scenarios.move_clock(day_60 - 100ms - Clock.now())
  printed_list(arguments)
}

test "a sensor server that's a few minutes behind gets a list for when its records stop" {
  (lag, heading) = each((3m, "2027-03-01 23:57 UTC"), (15m, "2027-03-01 23:45 UTC"))
  with_rack(a1_from_day_1, [scan_item("x", "A1", 2 * day)], lag, () => {
    list = list_without_at()
    expect rows_of(list) == ["A1 OVERDUE x 57d 23h to 59d 0h"]
    expect list.starts_with("Walking list for {heading}") and not list.contains("records stop")
  })
}

test "a sensor server that's sixteen minutes behind proves nothing" {
  with_rack(a1_from_day_1, [scan_item("x", "A1", 2 * day)], 16m, () => {
    list = list_without_at()
    expect rows_of(list)
      == ["A1 doubtful x 0d 0h to 59d 0h could have left while the sensor was out"]
    expect list.contains("The sensor records stop at 2027-03-01 23:44 UTC")
  })
}

test "a lag moves the list's time from just over a flicker to exactly fifteen minutes" {
  (lag, age) = each((2m, 0s), (2m + 1us, 2m + 1us), (15m, 15m), (15m + 1us, 0s), (-5m, 0s))
  expect default_time(day_60, day_60 - lag, 2m) == day_60 - age
}

type LagSeconds = Int where -60 <= it <= 1_200
type FlickerMinutes = Int where 0 <= it <= 16

// Moving the list's time moves both ends of its history. So one bike is first scanned at the
// earliest moment that may be read, and another is seen elsewhere while the server lags.
test "whatever the lag, the list is the one that --at prints for the right time" (
  lag_seconds: LagSeconds,
  flicker_minutes: FlickerMinutes,
) {
  (lag, flicker) = (1s * lag_seconds, 1m * flicker_minutes)
  scanned = [
    scan_item("old", "A1", -24 * day - lag),
    scan_item("moved", "A3", 2 * day),
    scan_item("moved", "street", 60 * day - 500ms),
  ]
  with_rack([("A1", -30 * day, :occupied), ("A3", day, :occupied)], scanned, lag, () => {
    right_time = day_60 - if flicker < lag <= 15m { lag } else { 50ms }
    expect list_without_at("--flicker {flicker}")
      == printed_list("--flicker {flicker} --at {right_time}")
  })
}

test "a scan whose mark is null has no mark" {
  expect_rows(
    a1_from_day_1,
    [scan_item("x", "A1", 2 * day, `"wide": null`)],
    ["A1 OVERDUE x 58d 0h to 59d 0h"],
  )
}

// The only other optional fields are `seal`, `seal_broken` and `replaces`, which have their own
// tests.
test "a mark or a next page is absent whether it's left out or null, and only true is a mark" {
  mark = each("", `"wide": null`, `"wide": false`, marked)
  next = each("", `, "next": null`)
  item = scan_item("x", "A1", 20 * day + 9h, mark)
  with_servers(() => {
    set_peer_behavior("scans", Behavior { body: "\{\"items\": [{item}]{next}}" })
    spaces = if mark == marked { "A1+A2" } else { "A1" }
    expect rows_of(printed_list("--at 2027-02-25T09:00:00Z"))[0].starts_with("{spaces} OVERDUE x")
  })
}

test "any other mark, or a blank next page, stops the list" {
  mark = each(`"wide": ""`, `"wide": "true"`, `"wide": 0`)
  (body, message) = each(
    (one_page([scan_item("x", "A1", 30 * day, mark)]), "wide"),
    (`{"items": [], "next": ""}`, "circle"),
  )
  with_servers(() => {
    set_peer_behavior("scans", Behavior { body })
    expect_refusal("", 1, message)
  })
}

const each_may_hide_the_other: List<Text> = [
  "A1 doubtful w 0d 0h to 55d 0h a wide neighbor may have held the sensor on",
  "A2 doubtful c 0d 0h to 59d 0h a wide neighbor may have held the sensor on",
]

test "a wide neighbor may have come during brief outages that add up to more than a flicker" {
  expect_rows(
    [
      ("A2", day, :occupied),
      ("A2", 5 * day - 60s, :offline),
      ("A1", 5 * day, :occupied),
      ("A2", 5 * day + 30s, :occupied),
      ("A2", 5 * day + 40s, :offline),
      ("A2", 5 * day + 130s, :occupied),
    ],
    [scan_item("w", "A1", 7 * day), scan_item("c", "A2", 7 * day)],
    each_may_hide_the_other,
  )
}

test "a wide neighbor may have come while the sensor read empty under a bike" {
  expect_rows(
    [
      ("A2", day, :occupied),
      ("A2", 4 * day, :empty),
      ("A1", 5 * day, :occupied),
      ("A2", 6 * day, :occupied),
    ],
    [scan_item("c", "A2", 5 * day), scan_item("w", "A1", 7 * day), scan_item("c", "A2", 7 * day)],
    each_may_hide_the_other,
  )
}

// ## Seals

test "a seal field that's null, or false, says nothing" {
  fields = each(`"seal": null, "seal_broken": null`, `"seal_broken": false`)
  expect_rows(
    a1_from_day_1,
    [scan_item("x", "A1", 2 * day, fields), scan_item("x", "A1", 50 * day, fields)],
    ["A1 OVERDUE x 58d 0h to 59d 0h"],
  )
}

test "a blank seal, or a seal field of another type, stops the list" {
  (fields, message) = each(
    (`"seal": ""`, "blank"),
    (`"seal": " "`, "blank"),
    (`"seal": 1`, "seal"),
    (`"seal_broken": "true"`, "seal_broken"),
  )
  with_rack(a1_from_day_1, [scan_item("x", "A1", 2 * day, fields)], 0s, () => {
    expect_refusal("--at {day_60}", 1, message)
  })
}

test "a seal that's broken under a sensor that stayed on shows that it's stuck" {
  found = scan_item("c", "A1", 47 * day, each(`"seal_broken": true`, `"seal": "S2"`))
  scanned = [scan_item("c", "A1", 2 * day), scan_item("c", "A1", 40 * day, `"seal": "S1"`), found]
  with_rack(a1_from_day_1, scanned, 0s, () => {
    expect rows_of(printed_list("--at {day_60}")) == [a1_is_stuck]
    expect rows_of(printed_list("--at {day_60} --limit 14"))
      == ["A1 doubtful c 0d 0h to 20d 0h the sensor may be stuck", a1_is_stuck]
  })
}

// A1 reads occupied from day 1, but for one break.
fn with_one_break(state: State, start: Duration, length: Duration) -> List<Reading> {
  [("A1", day, :occupied), ("A1", start, state), ("A1", start + length, :occupied)]
}

// "x" is sealed on day 10, and the seal is looked at again on day 52 or isn't.
fn sealed_on_day_10(is_seen_again: Bool) -> List<Text> {
  last = if is_seen_again {
    scan_item("x", "A1", 52 * day, `"seal": "S1"`)
  } else {
    scan_item("x", "A1", 52 * day)
  }

  [scan_item("x", "A1", 2 * day), scan_item("x", "A1", 10 * day, `"seal": "S1"`), last]
}

test "a bike that has worn its seal for longer than the limit is to be checked" {
  with_rack(with_one_break(:offline, 50 * day, 5m), sealed_on_day_10(false), 0s, () => {
    list = printed_list("--at {day_60}")
    expect rows_of(list) == ["A1 CHECK x 8d 0h to 59d 0h tag it if seal S1 is intact"]
    expect list.ends_with("\n0 overdue, 0 doubtful, 0 suspect sensors, 1 to check\n")
  })
}

test "one scan can find a seal broken and put a new one on" {
  renewal = scan_item("x", "A1", 20 * day, `"seal_broken": true, "seal": "S2"`)
  expect_rows(
    with_one_break(:offline, 15 * day, 1h),
    [scan_item("x", "A1", 2 * day), scan_item("x", "A1", 10 * day, `"seal": "S1"`), renewal],
    ["A1 OVERDUE x 40d 0h to 50d 0h tag it if seal S2 is intact"],
  )
}

test "a bike on a stuck sensor is to be checked, by its own seal and not by the last bike's" {
  (sealed_on, expected) = each(
    (20, "A1 CHECK x 0d 0h to 58d 0h tag it if seal S1 is intact"),
    (32, "A1 doubtful x 0d 0h to 58d 0h the sensor may be stuck"),
  )
  expect_rows(
    a1_from_day_1,
    [
      scan_item("a", "A1", 2 * day, `"seal": "S1"`),
      scan_item("x", "A1", sealed_on * day, `"seal": "S1"`),
      scan_item("x", "A1", 58 * day, `"seal": "S1"`),
    ],
    [expected, a1_is_stuck],
  )
}

test "a seal vouches for an outage between its scans, and from its first scan in one before" {
  (start, length, stays) =
    each((50 * day, 5m, "58d 0h to 59d 0h"), (9 * day, 2 * day, "50d 0h to 59d 0h"))
  expect_rows(with_one_break(:offline, start, length), sealed_on_day_10(true), [
    "A1 OVERDUE x {stays} tag it if seal S1 is intact",
  ])
}

test "a seal vouches for a bike once its wide neighbor has left, and till then it's to be checked" {
  scanned = [
    scan_item("w", "A1", 2 * day),
    scan_item("c", "A2", 2 * day),
    scan_item("c", "A2", 10 * day, `"seal": "S2"`),
    scan_item("c", "A2", 45 * day, `"seal": "S2"`),
  ]
  if each(true, false) {
    expect_rows(a1_and_a2_from_day_1 + [("A1", 40 * day, State.empty)], scanned, [
      "A2 OVERDUE c 50d 0h to 59d 0h tag it if seal S2 is intact",
    ])
  } else {
    expect_rows(a1_and_a2_from_day_1, scanned, [
      "A1 doubtful w 0d 0h to 59d 0h a wide neighbor may have held the sensor on",
      "A2 CHECK c 0d 0h to 59d 0h tag it if seal S2 is intact",
    ])
  }
}

test "a real empty period restarts the count and the wearing, whatever the seal says" {
  with_rack(with_one_break(:empty, 50 * day, 5m), sealed_on_day_10(true), 0s, () => {
    expect rows_of(printed_list("--at {day_60} {each("", "--seal-after 7")}")) == []
  })
}

test "--seal-after lists a bike with no seal that may have stood for longer than that" {
  with_rack(with_one_break(:empty, 50 * day, 5m), sealed_on_day_10(false), 0s, () => {
    list = printed_list("--at {day_60} --seal-after 7")
    expect rows_of(list) == ["A1 seal x 8d 0h to 10d 0h"]
    expect list.ends_with("\n0 overdue, 0 doubtful, 0 suspect sensors, 1 to seal\n")
    expect rows_of(printed_list("--at {day_60} --seal-after 10")) == []
  })
}

test "a bike to seal was scanned, and has stood for more than the days given and at most the limit" {
  (came, expected) = each(
    (53 * day, ""),
    (53 * day - 1s, "A1 seal x 2d 0h to 7d 1h"),
    (32 * day, "A1 seal x 2d 0h to 28d 0h"),
    (32 * day - 1s, "A1 doubtful x 2d 0h to 28d 1h not scanned here early enough"),
  )
  readings: List<Reading> = [("A1", came, :occupied), ("A3", 40 * day, :occupied)]
  with_rack(readings, [scan_item("x", "A1", 58 * day)], 0s, () => {
    expect rows_of(printed_list("--at {day_60} --seal-after 7")).join("\n") == expected
  })
}

test "a wide bike to seal leaves to a `?` the spaces that were on for longer" {
  (older, came, expected) = each(
    ("A1", 45 * day, "A1+A2 seal w 9d 0h to 10d 0h"),
    (
      "A1",
      day,
      "A1 doubtful ? 0d 0h to 59d 0h no scan says which bike this is; A2 seal w 9d 0h to 10d 0h",
    ),
    (
      "A3",
      day,
      "A2 seal w 9d 0h to 10d 0h; A3 doubtful ? 0d 0h to 59d 0h no scan says which bike this is",
    ),
  )
  readings: List<Reading> = [(older, came, :occupied), ("A2", 50 * day, :occupied)]
  with_rack(readings, [scan_item("w", "A2", 51 * day, marked)], 0s, () => {
    expect rows_of(printed_list("--at {day_60} --seal-after 7")).join("; ") == expected
  })
}

test "the last line counts the bikes to check, and then those to seal" {
  readings = with_one_break(:offline, 50 * day, 5m) + [("A3", 45 * day, State.occupied)]
  with_rack(readings, sealed_on_day_10(false) + [scan_item("y", "A3", 46 * day)], 0s, () => {
    expect printed_list("--at {day_60} --seal-after 7")
      .ends_with("\n0 overdue, 0 doubtful, 0 suspect sensors, 1 to check, 1 to seal\n")
  })
}

test "--seal-after is a whole number of days, from 1 to just under the limit" {
  with_servers(() => {
    for days in ["0", "28", "1.5", "14 --limit 14"] {
      expect_refusal("--seal-after {days}", 2, "--seal-after")
    }

    for days in ["1", "27", "28 --limit 29"] { _ = printed_list("--seal-after {days}") }
  })
}

// ## New stickers

const x_then_y: List<Text> = [
  scan_item("x", "A1", 2 * day),
  scan_item("y", "A1", 40 * day, `"replaces": "x"`),
]

test "a wreck keeps its count under a new sticker, and its sensor isn't blamed" {
  expect_rows(a1_from_day_1, x_then_y, ["A1 OVERDUE y 58d 0h to 59d 0h"])
}

test "the count goes on through another sticker, in whatever order the scans are sent" {
  scanned = x_then_y + [
    scan_item("y", "A1", 41 * day, `"replaces": "x"`),
    scan_item("z", "A1", 50 * day, `"replaces": "y"`),
    scan_item("z", "A1", 58 * day),
  ]
  expect_rows(a1_from_day_1, each(scanned, scanned.reversed()), ["A1 OVERDUE z 58d 0h to 59d 0h"])
}

test "a bike keeps its seal under a new sticker, so another number is a break" {
  (number, expected) = each(
    ("S1", "A1 OVERDUE y 58d 0h to 59d 0h tag it if seal S1 is intact"),
    ("S2", "A1 doubtful y 8d 0h to 50d 0h could have left while the sensor was out"),
  )
  last = scan_item("y", "A1", 52 * day, "\"replaces\": \"x\", \"seal\": \"{number}\"")
  expect_rows(
    with_one_break(:offline, 50 * day, 5m),
    [scan_item("x", "A1", 2 * day), scan_item("x", "A1", 10 * day, `"seal": "S1"`), last],
    [expected],
  )
}

test "a bike keeps its wide mark under a new sticker" {
  expect_rows(
    a1_from_day_1 + [("A2", day + 1h, State.occupied)],
    [scan_item("x", "A1", 2 * day, marked), scan_item("y", "A1", 40 * day, `"replaces": "x"`)],
    ["A1+A2 OVERDUE y 58d 0h to 59d 0h"],
  )
}

test "a scan that replaces an unknown sticker starts a count like any other" {
  expect_rows(
    a1_from_day_1,
    [scan_item("y", "A1", 20 * day, `"replaces": "q"`)],
    ["A1 OVERDUE y 40d 0h to 59d 0h"],
  )
}

test "a new sticker is a change of bike unless it names the old one exactly" {
  named = each(`"q"`, `"y"`, "null", `"X"`, `"x "`)
  expect_rows(
    a1_from_day_1,
    [x_then_y[0], scan_item("y", "A1", 40 * day, "\"replaces\": {named}")],
    ["A1 doubtful y 0d 0h to 58d 0h the sensor may be stuck", a1_is_stuck],
  )
}

test "a `replaces` that's blank, or of another type, stops the list" {
  (named, message) = each((`""`, "blank"), (`" "`, "blank"), ("1", "replaces"))
  scanned = [x_then_y[0], scan_item("y", "A1", 40 * day, "\"replaces\": {named}")]
  with_rack(a1_from_day_1, scanned, 0s, () => expect_refusal("--at {day_60}", 1, message))
}

test "a list for before the new sticker shows the old one" {
  with_rack(a1_from_day_1, x_then_y, 0s, () => {
    expect rows_of(printed_list("--at {at(35 * day)}")) == ["A1 OVERDUE x 33d 0h to 34d 0h"]
  })
}

test "a new sticker doesn't hide a sighting of the old one elsewhere, before it or after" {
  (away_on, stays) = each((20, "0d 0h to 40d 0h"), (45, "0d 0h to 15d 0h"))
  scanned = x_then_y + [scan_item("x", "street", away_on * day), scan_item("y", "A1", 58 * day)]
  with_rack(a1_from_day_1, scanned, 0s, () => {
    expect rows_of(printed_list("--at {day_60} --limit 14"))
      == ["A1 doubtful y {stays} the sensor may be stuck", a1_is_stuck]
  })
}

test "a new sticker doesn't carry the count over a real empty period" {
  expect_rows(with_one_break(:empty, 30 * day, 5m), x_then_y, [
    "A1 doubtful y 20d 0h to 30d 0h not scanned here early enough",
  ])
}

test "a bike that moved and got a new sticker isn't listed under the old one too" {
  readings: List<Reading> = [("A3", day, :occupied), ("A1", 19 * day, :occupied)]
  expect_rows(
    readings,
    [scan_item("x", "A3", 2 * day), scan_item("y", "A1", 20 * day, `"replaces": "x"`)],
    [
      "A1 OVERDUE y 40d 0h to 41d 0h",
      "A3 doubtful ? 0d 0h to 58d 0h no scan says which bike this is",
      "A3 sensor stayed occupied when a bike came or left",
    ],
  )
}

test "a wide bike is one bike, though its old sticker was scanned in its other space" {
  expect_rows(
    a1_and_a2_from_day_1,
    [scan_item("x", "A2", 2 * day), scan_item("y", "A1", 40 * day, `"replaces": "x"`)],
    ["A1+A2 OVERDUE y 58d 0h to 59d 0h"],
  )
}

test "a wide bike with a new sticker still casts doubt on its neighbor" {
  expect_rows(
    [("A2", day, :occupied), ("A1", 5 * day, :occupied)],
    [
      scan_item("c", "A2", 2 * day),
      scan_item("x", "A1", 6 * day, marked),
      scan_item("y", "A1", 7 * day, `"replaces": "x"`),
    ],
    [
      "A1 OVERDUE y 54d 0h to 55d 0h",
      "A2 doubtful c 0d 0h to 59d 0h a wide neighbor may have held the sensor on",
    ],
  )
}

test "a wreck isn't saved by a later scan of its old sticker, or by naming that late" {
  between = scan_item(each("x", "y"), "A1", each(39, 41) * day)
  expect_rows(a1_from_day_1, x_then_y + [between], ["A1 OVERDUE y 58d 0h to 59d 0h"])
}

test "a sticker that was only scanned before the history or after the list's time is unknown" {
  scanned = [
    scan_item("q", "A1", each(-25 * day, 61 * day)),
    scan_item("x", "A1", 2 * day, `"replaces": "q"`),
    scan_item("y", "A1", 40 * day, `"replaces": "q"`),
  ]
  expect_rows(a1_from_day_1, scanned, [
    "A1 doubtful y 0d 0h to 58d 0h the sensor may be stuck",
    a1_is_stuck,
  ])
}

// ## Trips that a sensor missed

// "c" stands in another space from day 3.9 to day 4.1.
fn visit_to(name: Str) -> List<Reading> {
  [(name, day * 39 / 10, :occupied), (name, day * 41 / 10, :empty)]
}

fn there_and_back(name: Str) -> List<Text> {
  [scan_item("c", "A1", 2 * day), scan_item("c", name, 4 * day), scan_item("c", "A1", 6 * day)]
}

test "a sensor that only flickered while a bike went elsewhere and came back is stuck" {
  stuck: List<Text> = ["A1 doubtful c 0d 0h to 56d 0h the sensor may be stuck", a1_is_stuck]
  trusted: List<Text> = ["A1 OVERDUE c 54d 0h to 56d 0h"]
  (state, first, second, expected) = each(
    (State.empty, 20s, 20s, stuck),
    (State.offline, 5s, 5s, stuck),
    (State.offline, 1h, 5s, trusted),
  )
  expect_rows(
    with_one_break(state, 3 * day, first) + with_one_break(state, 5 * day, second) + visit_to("B1"),
    there_and_back("B1") + [scan_item("c", "A1", 59 * day)],
    expected,
  )
}

const stuck_and_joined: List<Text> = [
  "A1+A2 doubtful c 0d 0h to 56d 0h the sensor may be stuck",
  a1_is_stuck,
]

test "a visit next door shows a stuck sensor, though a mark later joins that space to the row" {
  // With no scan before the visit, the sensor still stayed on as the bike came.
  first = each(0, 1)
  expect_rows(
    a1_from_day_1 + visit_to("A2") + [("A2", 59 * day, State.occupied)],
    there_and_back("A2")[first..] + [scan_item("c", "A1", 59 * day + 12h, marked)],
    stuck_and_joined,
  )
}

test "a visit next door shows a stuck sensor, though an outage later joins that space to the row" {
  expect_rows(
    with_one_break(:offline, 20 * day, 5m)
      + visit_to("A2")
      + [("A2", 20 * day + 1m, State.occupied)],
    there_and_back("A2") + [scan_item("c", "A1", 21 * day), scan_item("c", "A1", 59 * day + 12h)],
    stuck_and_joined,
  )
}

// ## Wide bikes that may still be there

const a1_and_a2_from_day_1 = a1_from_day_1 + [("A2", day, State.occupied)]

fn w_then_c(mark: Str) -> List<Text> {
  [
    scan_item("w", "A1", 4 * day, mark),
    scan_item("c", "A1", 6 * day),
    scan_item("c", "A1", 59 * day),
  ]
}

test "a commuter isn't tagged where a wide bike was scanned, unless that space has read empty" {
  doubted: List<Text> = [
    "A1+A2 doubtful c 0d 0h to 56d 0h a wide neighbor may have held the sensor on",
  ]
  apart: List<Text> = [
    "A1 OVERDUE c 54d 0h to 54d 23h",
    "A2 doubtful ? 0d 0h to 59d 0h no scan says which bike this is",
  ]
  (state, length, expected) =
    each((State.empty, 20s, doubted), (State.offline, 1h, doubted), (State.empty, 1h, apart))
  expect_rows(
    a1_and_a2_from_day_1 + with_one_break(state, 5 * day, length),
    w_then_c(each(marked, "")),
    expected,
  )
}

test "the count in a wide bike's place starts once its other space has read empty" {
  expect_rows(
    a1_and_a2_from_day_1 + with_one_break(:empty, 5 * day, 20s) + [("A2", 20 * day, State.empty)],
    w_then_c(marked) + [scan_item("c", "A1", 21 * day)],
    ["A1 OVERDUE c 39d 0h to 56d 0h"],
  )
}

test "a bike that's scanned in both its spaces within a flicker casts doubt on its other side" {
  (apart, commuter) = each(
    (20s, "A1 doubtful c 0d 0h to 59d 0h a wide neighbor may have held the sensor on"),
    (121s, "A1 OVERDUE c 58d 0h to 59d 0h"),
  )
  expect_rows(
    a1_from_day_1 + [("A2", 3 * day, State.occupied), ("A3", 3 * day, State.occupied)],
    [
      scan_item("c", "A1", 2 * day),
      scan_item("w", "A3", 4 * day),
      scan_item("w", "A2", 4 * day + apart),
      scan_item("w", "A2", 59 * day),
      scan_item("c", "A1", 59 * day),
    ],
    [commuter, "A2+A3 OVERDUE w 56d 0h to 57d 0h"],
  )
}

test "a wide wreck keeps its row when its latest scan is in a space that once read empty" {
  (on, shortest) = each((58, "2d 0h"), (57, "3d 0h"))
  expect_rows(
    a1_and_a2_from_day_1 + [("A2", 50 * day, State.empty), ("A2", 50 * day + 5m, State.occupied)],
    [
      scan_item("w", "A1", 2 * day, marked),
      scan_item("w", "A1", on * day, marked),
      scan_item("w", "A2", 58 * day + 10s, marked),
    ],
    ["A1+A2 doubtful w {shortest} to 59d 0h could have left while the sensor flickered"],
  )
}

// ## Scans that are sent twice

const renewed = `"seal_broken": true, "seal": "S2"`

test "a scan that renews a seal is no second break when it comes again within a flicker" {
  once: List<Text> = ["A1 OVERDUE x 50d 0h to 54d 12h tag it if seal S2 is intact"]
  twice: List<Text> = ["A1 CHECK x 0d 0h to 50d 0h tag it if seal S2 is intact", a1_is_stuck]
  (later, expected) = each((0s, once), (20s, once), (120s, once), (121s, twice))
  renewals = [0s, later].map(delay => scan_item("x", "A1", 10 * day + delay, renewed))

  expect_rows(
    with_one_break(:empty, 5 * day, 12h),
    renewals + [scan_item("x", "A1", 2 * day, `"seal": "S1"`)],
    expected,
  )
}

type Sticker = x | y
type Spot = a1 | a2 | street
type Number = s1 | s2

// A scan with any of the API's fields. Its round is on one of a few days, so that some coincide.
data Sent {
  sticker: Sticker,
  space: Spot,
  round: Round,
  is_wide: Bool,
  seal: Number?,
  is_seal_broken: Bool,
  replaces: Sticker?,
}

type Round = Int where 1 <= it <= 5

fn Sent.item(self) -> Text {
  var fields = "\"wide\": {@is_wide}, \"seal_broken\": {@is_seal_broken}"
  if @seal is some(number) { fields.add(", \"seal\": \"{number.name}\"") }
  if @replaces is some(other) { fields.add(", \"replaces\": \"{other.name}\"") }
  scan_item(@sticker.name, @space.name.upper_ascii(), 10 * day * @round, fields)
}

test "whichever scans are sent twice in a row, the list is the same" (sent: List<(Sent, Bool)>) {
  once = sent.map(((scan, _)) => scan.item())
  twice = sent.flat_map(((scan, is_repeated)) => List.filled(1 + Int(is_repeated), scan.item()))
  with_rack(a1_and_a2_from_day_1 + with_one_break(:offline, 25 * day, 1h), once, 0s, () => {
    expected = printed_list("--at {day_60} --limit 5 --history 84")
    set_peer_behavior("scans", Behavior { path: "/scans", body: one_page(twice) })
    expect printed_list("--at {day_60} --limit 5 --history 84") == expected
  })
}

test "a renewal is a repeat only in the same space, with the same number and the same bike" {
  (sticker, name, fields, stays) = each(
    ("y", "A1", `"seal": "S2", "replaces": "x"`, "OVERDUE y 50d 0h to 59d 0h"),
    ("x", "A1", `"seal": "S3"`, "CHECK x 0d 0h to 50d 0h"),
    ("x", "A2", `"seal": "S2"`, "OVERDUE x 49d 23h to 50d 0h"),
  )
  scanned = [
    scan_item(sticker, name, 10 * day + 20s, "\"seal_broken\": true, {fields}"),
    scan_item("x", "A1", 10 * day, renewed),
  ]
  with_rack(a1_and_a2_from_day_1, scanned, 0s, () => {
    expect rows_of(printed_list("--at {day_60}"))[0].starts_with("A1+A2 {stays}")
  })
}

test "a repeat may follow another, each within the flicker that was asked for" {
  (flicker, verdict) = each(("5m", "OVERDUE"), ("299s", "CHECK"))
  scanned = [0s, 5m, 10m].map(delay => scan_item("x", "A1", 10 * day + delay, renewed))

  with_rack(a1_from_day_1, scanned, 0s, () => {
    expect rows_of(printed_list("--at {day_60} --flicker {flicker}"))[0].starts_with("A1 {verdict}")
  })
}

// ## Edges that no other test shows

const out_under_c = "A1 doubtful c 0d 0h to 59d 0h could have left while the sensor was out"

test "a scan refutes an empty period if it's at least a flicker from both ends" {
  refuted: List<Text> = [out_under_c, "A1 sensor read empty under a bike at 2027-01-03 00:02 UTC"]
  (delay, expected) = each((2m, refuted), (2m - 1s, List<Text>()))
  expect_rows(
    a1_from_day_1 + [("A1", 2 * day, State.empty)],
    [scan_item("c", "A1", 2 * day + delay)],
    expected,
  )
}

test "a sensor that missed a bike and is now offline is listed only as offline" {
  expect_rows(
    a1_from_day_1 + [("A1", 2 * day, State.empty), ("A1", 50 * day, State.offline)],
    [scan_item("c", "A1", 3 * day)],
    [out_under_c, "A1 sensor offline since 2027-02-20 00:00 UTC"],
  )
}

test "a sensor that flickered twenty times in the last day is listed after its wreck" {
  var readings = copy a1_from_day_1
  for hour in 1..=20 {
    start = 59 * day + 1h * hour
    readings.extend([("A1", start, :empty), ("A1", start + 5s, :occupied)])
  }

  expect_rows(
    readings,
    [scan_item("x", "A1", 2 * day)],
    ["A1 OVERDUE x 58d 0h to 59d 0h", "A1 sensor flickered 20 times in the last day"],
  )
}

test "a missed trip counts from a scan just before the sensor came on" {
  expect_rows(
    with_one_break(:empty, 3 * day, 20s) + with_one_break(:empty, 5 * day, 20s) + visit_to("B1"),
    [scan_item("c", "A1", day - 1m), scan_item("c", "B1", 4 * day), scan_item("c", "A1", 6 * day)],
    ["A1 doubtful c 0d 0h to 56d 0h the sensor may be stuck", a1_is_stuck],
  )
}

test "a bike wasn't covering the next space while another bike stood there" {
  expect_rows(
    a1_and_a2_from_day_1 + [("A1", 20 * day, State.empty)],
    [scan_item("x", "A2", 5 * day), scan_item("w", "A1", 10 * day), scan_item("w", "A2", 59 * day)],
    [
      "A2 doubtful w 0d 0h to 50d 0h the sensor may be stuck",
      "A2 sensor stayed occupied when a bike came or left",
    ],
  )
}

test "of two stickers that replace the same one, the later is shown, though it's sent first" {
  expect_rows(
    a1_from_day_1,
    [
      scan_item("z", "A1", 50 * day, `"replaces": "x"`),
      scan_item("y", "A1", 40 * day, `"replaces": "x"`),
      scan_item("x", "A1", 2 * day),
    ],
    ["A1 OVERDUE z 58d 0h to 59d 0h"],
  )
}

test "a `replaces` from after the list's time says nothing, though the server sends it" {
  expect_rows(
    a1_from_day_1,
    [
      scan_item("x", "A1", 2 * day),
      scan_item("y", "A1", 40 * day),
      scan_item("y", "A1", 61 * day, `"replaces": "x"`),
    ],
    ["A1 doubtful y 0d 0h to 58d 0h the sensor may be stuck", a1_is_stuck],
  )
}
