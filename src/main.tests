// These tests run the real main against fakes of the two servers, on 2027-03-01 at 09:00 UTC. They
// cover how it's called and what it reads. Those in lists/ use the same fakes, and cover the rules.
import server/scenarios {
  Behavior, FakeResponse, PeerRequest, Peers, checkpoint, peer_address, run_command, set_peer,
  set_peer_behavior,
}
import ./helpers { Reading, a1_from_day_1, at, day }
import ./timeline { State }

with scenarios
with Peers = Servers()

// ## The fake servers

const layout = `[{"name": "A", "racks": [["A1", "A2", "A3"]]}]`

// A1's bike never leaves. A2's is a commuter's, whose only recorded trip is on the last page.
const changes: List<Text> = [
  `{"space": "A1", "at": "2026-11-01T00:00:00Z", "state": "empty"}`,
  `{"space": "A2", "at": "2026-11-01T00:00:00Z", "state": "occupied"}`,
  `{"space": "A3", "at": "2026-11-01T00:00:00Z", "state": "empty"}`,
  `{"space": "A1", "at": "2027-01-20T10:30:00+01:00", "state": "occupied"}`,
  `{"space": "A2", "at": "2027-02-27T17:00:00Z", "state": "empty"}`,
  `{"space": "A2", "at": "2027-02-28T08:00:00Z", "state": "occupied"}`,
]

const scans: List<Text> = [
  `{"sticker": "wreck", "space": "A1", "at": "2027-01-21T09:00:00Z"}`,
  `{"sticker": "commuter", "space": "A2", "at": "2027-01-21T09:00:05Z"}`,
  `{"sticker": "commuter", "space": "A2", "at": "2027-02-28T09:00:00Z"}`,
]

const expected_list = """
  Walking list for 2027-03-01 09:00 UTC, with a limit of 28 days

  Aisle A
    A1  OVERDUE  wreck  39d 0h to 40d 0h

  1 overdue, 0 doubtful, 0 suspect sensors

  """

pub shared type Servers { queries: List<Text> = [] }

pub fn Servers.new() -> Servers { Servers {} }

pub Servers is Peers {
  fn respond(edit self, request: PeerRequest) -> FakeResponse {
    // Each token goes to its own server and no other.
    expect request.header("authorization") == "Bearer placeholder-{request.peer}"

    if request.query.get("from") is some(start) {
      @queries.push_unique("{start} {request.query.get("until") else ""}")
    }

    match request.route {
      ["GET", "garage"] => FakeResponse { body: garage("{request.at}", layout) }
      ["GET", "changes"] => page(changes, request)
      ["GET", "scans"] => page(scans, request)
      else => FakeResponse { status: 404 }
    }
  }
}

fn garage(recorded_until: Str, aisles: Str) -> Text {
  "\{\"recorded_until\": \"{recorded_until}\", \"aisles\": {aisles}}"
}

// Sends two items at a time. The cursor has characters that a URL has to escape, and a blank one is
// like none.
fn page(items: [Text], request: PeerRequest) -> FakeResponse {
  cursor = request.query.get("cursor") else ""
  first = if cursor == "" {
    0
  } else {
    cursor.trim_prefix("+&").to_int() else panic("not a cursor of ours")
  }

  next = if first + 2 < items.size { "\"+&{first + 2}\"" } else { "null" }
  FakeResponse {
    body: "\{\"items\": [{items[first..].first_items(2).join(",")}], \"next\": {next}}",
  }
}

pub fn one_page(items: [Text]) -> Text { "\{\"items\": [{items.join(",")}]}" }

pub fn with_servers(scene: fn()) {
  variables: [Str] = [
    "SENSORS_URL={peer_address("sensors")}",
    "SENSORS_TOKEN=placeholder-sensors",
    "SCANS_URL={peer_address("scans")}",
    "SCANS_TOKEN=placeholder-scans",
  ]
  scenarios.run(main, autostart: false, settings: variables, scene)
}

// This is 2027-03-02 00:00 UTC.
pub const day_60 = at(60 * day)

// Serves a rack of A1 to A4, and B1 in another. They read empty from day -40 until `readings` say
// otherwise. The sensor records stop `lag` before day 60.
pub fn with_rack(readings: [Reading], scanned: [Text], lag: Duration, scene: fn()) {
  all_empty = ["A1", "A2", "A3", "A4", "B1"].map(name => (name, -40 * day, State.empty))
  reported = (all_empty + readings).map(((name, offset, state)) => {
    "\{\"space\": \"{name}\", \"at\": \"{at(offset)}\", \"state\": \"{state.name}\"}"
  })

  with_servers(() => {
    body = garage("{day_60 - lag}", `[{"name": "A", "racks": [["A1", "A2", "A3", "A4"], ["B1"]]}]`)
    set_peer_behavior("sensors", Behavior { path: "/garage", body })
    set_peer_behavior("sensors", Behavior { path: "/changes", body: one_page(reported) })
    set_peer_behavior("scans", Behavior { path: "/scans", body: one_page(scanned) })
    scene()
  })
}

// Any other fields are written out, as in `"seal": "S1"`.
pub fn scan_item(sticker: Str, name: Str, offset: Duration, fields: Str = "") -> Text {
  rest = if fields == "" { "" } else { ", {fields}" }
  "\{\"sticker\": \"{sticker}\", \"space\": \"{name}\", \"at\": \"{at(offset)}\"{rest}}"
}

pub const marked = `"wide": true`

// ## What the command printed

pub fn printed_list(arguments: Str) -> Text {
  run = run_command(arguments)
  expect run.exit_code == 0 and run.stderr == ""
  run.stdout
}

pub fn rows_of(list: Str) -> List<Text> {
  list.lines().filter(line => line.starts_with("  ")).map(row => row.words().list().join(" "))
}

pub fn expect_rows(readings: [Reading], scanned: [Text], expected: [Text]) {
  with_rack(readings, scanned, 0s, () => {
    expect rows_of(printed_list("--at {day_60}")) == expected
  })
}

pub fn expect_refusal(arguments: Str, exit_code: Int, message: Str) {
  run = run_command(arguments)
  expect run.stderr.contains(message)
  expect run.exit_code == exit_code and run.stdout == ""
}

pub const a1_is_stuck = "A1 sensor stayed occupied when a bike came or left"

// ## Reading the servers

test "it reads every page, and lists the wreck but not the commuter" {
  with_servers(() => {
    run = run_command("")
    expect run.stdout == expected_list
    expect run.exit_code == 0 and run.stderr == ""
  })
}

test "whatever fails, it prints the whole list or none of it" {
  with_servers(() => {
    run = simulate(() => run_command("--at 2027-03-01T09:00:00Z"))
    expect run.stdout == if run.exit_code == 0 { expected_list } else { "" }
  })
}

test "a server that keeps failing is tried three times" {
  with_servers(() => {
    set_peer("scans", :status(503))
    since = checkpoint()
    expect_refusal("", 1, "can't read the attendants' server")
    expect since.outgoing_calls("GET /scans").size == 3
  })
}

// The proofs begin at the decoded records, so these follow each kind of record in from the wire.
test "the sensor server's empty periods and outages reach the list, with ties in their order" {
  (state, until, expected) = each(
    ("empty", "09:02:00", "A1 OVERDUE wreck 39d 0h to 40d 0h"),
    ("empty", "09:02:00.001", ""),
    ("offline", "09:02:00", "A1 OVERDUE wreck 39d 0h to 40d 0h"),
    (
      "offline",
      "09:02:00.001",
      "A1 doubtful wreck 0d 0h to 40d 0h could have left while the sensor was out",
    ),
    ("offline", "09:00:00", "A1 OVERDUE wreck 39d 0h to 40d 0h"),
  )
  more: List<Text> = [
    "\{\"space\": \"A1\", \"at\": \"2027-02-20T09:00:00Z\", \"state\": \"{state}\"}",
    "\{\"space\": \"A1\", \"at\": \"2027-02-20T{until}Z\", \"state\": \"occupied\"}",
  ]
  with_servers(() => {
    set_peer_behavior("sensors", Behavior { path: "/changes", body: one_page(changes + more) })
    expect rows_of(printed_list("--at 2027-03-01T09:00:00Z")).join("\n") == expected
  })
}

test "a sighting elsewhere reaches the list, unless it's after the list's time" {
  gone: List<Text> = ["A1 doubtful ? 0d 0h to 39d 0h no scan says which bike this is", a1_is_stuck]
  still_there: List<Text> = ["A1 OVERDUE wreck 39d 0h to 40d 0h"]
  (delay, expected) = each((0s, gone), (1s, still_there))
  more = [scan_item("wreck", "street", 59 * day + 9h + delay)]
  with_servers(() => {
    set_peer_behavior("scans", Behavior { path: "/scans", body: one_page(scans + more) })
    expect rows_of(printed_list("--at 2027-03-01T09:00:00Z")) == expected
  })
}

test "an attendant's mark reaches the list" {
  with_servers(() => {
    body =
      `{"items": [{"sticker": "cargo", "space": "A1", "at": "2027-01-21T09:00:00Z", "wide": true}]}`
    set_peer_behavior("scans", Behavior { body })
    expect run_command("--at 2027-02-25T09:00:00Z").stdout.contains("A1+A2  OVERDUE  cargo")
  })
}

// ## Optional fields

test "a scan whose mark is null has no mark" {
  expect_rows(
    a1_from_day_1,
    [scan_item("x", "A1", 2 * day, `"wide": null`)],
    ["A1 OVERDUE x 58d 0h to 59d 0h"],
  )
}

// The only other optional fields are `seal`, `seal_broken` and `replaces`, which have their own
// tests.
test "a mark or a next page is absent whether it's left out or null, and only true is a mark" {
  mark = each("", `"wide": null`, `"wide": false`, marked)
  next = each("", `, "next": null`)
  item = scan_item("x", "A1", 20 * day + 9h, mark)
  with_servers(() => {
    set_peer_behavior("scans", Behavior { body: "\{\"items\": [{item}]{next}}" })
    spaces = if mark == marked { "A1+A2" } else { "A1" }
    expect rows_of(printed_list("--at 2027-02-25T09:00:00Z"))[0].starts_with("{spaces} OVERDUE x")
  })
}

test "a seal field that's null, or false, says nothing" {
  fields = each(`"seal": null, "seal_broken": null`, `"seal_broken": false`)
  expect_rows(
    a1_from_day_1,
    [scan_item("x", "A1", 2 * day, fields), scan_item("x", "A1", 50 * day, fields)],
    ["A1 OVERDUE x 58d 0h to 59d 0h"],
  )
}

// ## Replies that stop the list

test "a reply that makes no sense is refused" {
  (peer, path, body, message) = each(
    ("sensors", "/changes", `{"items": [], "next": "+&0"}`, "circle"),
    ("sensors", "/changes", `{"error": "busy"}`, "items"),
    (
      "sensors",
      "/changes",
      `{"items": [{"space": "A1", "at": "2027-02-01T00:00:00Z", "state": "ajar"}]}`,
      "state",
    ),
    (
      "sensors",
      "/garage",
      `{"recorded_until": "2027-03-01T09:00:00Z", "aisles": [{"name": "A", "racks": [["A1"], ["A1"]]}]}`,
      "twice",
    ),
    (
      "scans",
      "/scans",
      `{"items": [{"sticker": " ", "space": "A1", "at": "2027-02-01T00:00:00Z"}]}`,
      "blank",
    ),
  )
  with_servers(() => {
    set_peer_behavior(peer, Behavior { path, body })
    expect_refusal("", 1, message)
  })
}

test "any other mark, or a blank next page, stops the list" {
  mark = each(`"wide": ""`, `"wide": "true"`, `"wide": 0`)
  (body, message) = each(
    (one_page([scan_item("x", "A1", 30 * day, mark)]), "wide"),
    (`{"items": [], "next": ""}`, "circle"),
  )
  with_servers(() => {
    set_peer_behavior("scans", Behavior { body })
    expect_refusal("", 1, message)
  })
}

test "a blank seal, or a seal field of another type, stops the list" {
  (fields, message) = each(
    (`"seal": ""`, "blank"),
    (`"seal": " "`, "blank"),
    (`"seal": 1`, "seal"),
    (`"seal_broken": "true"`, "seal_broken"),
  )
  with_rack(a1_from_day_1, [scan_item("x", "A1", 2 * day, fields)], 0s, () => {
    expect_refusal("--at {day_60}", 1, message)
  })
}

test "a `replaces` that's blank, or of another type, stops the list" {
  (named, message) = each((`""`, "blank"), (`" "`, "blank"), ("1", "replaces"))
  scanned = [scan_item("x", "A1", 2 * day), scan_item("y", "A1", 40 * day, "\"replaces\": {named}")]
  with_rack(a1_from_day_1, scanned, 0s, () => expect_refusal("--at {day_60}", 1, message))
}

// ## Options and settings

test "wrong options are refused" {
  with_servers(() => {
    expect_refusal("--limit 0", 2, "--limit")
    expect_refusal("--history 28", 2, "--history must be longer")
    expect_refusal("--flicker=-1s", 2, "--flicker")
    expect_refusal("--at yesterday", 2, "--at")
  })
}

test "--seal-after is a whole number of days, from 1 to just under the limit" {
  with_servers(() => {
    for days in ["0", "28", "1.5", "14 --limit 14"] {
      expect_refusal("--seal-after {days}", 2, "--seal-after")
    }

    for days in ["1", "27", "28 --limit 29"] { _ = printed_list("--seal-after {days}") }
  })
}

test "a missing setting is named" {
  scenarios.run(main, autostart: false, () => expect_refusal("", 2, "SENSORS_URL"))
}

test "an earlier list ignores what happened later" {
  with_servers(() => {
    run = run_command("--at 2027-02-05T09:00:00Z --limit 14")
    expect run.stdout.contains("A2  OVERDUE  commuter  14d 23h or more")
    expect Peers.queries == ["2026-12-25T09:00:00.000Z 2027-02-05T09:00:00.000Z"]
  })
}

test "--history says how far back to read" {
  with_servers(() => {
    expect run_command("--at 2027-03-01T09:00:00Z --history 30").exit_code == 0
    expect Peers.queries == ["2027-01-30T09:00:00.000Z 2027-03-01T09:00:00.000Z"]
  })
}

// ## A sensor server that lags

test "a sensor server that has fallen behind proves nothing" {
  with_servers(() => {
    body = garage(each("2027-03-01T06:00:00Z", "1999-01-01T00:00:00Z"), layout)
    set_peer_behavior("sensors", Behavior { path: "/garage", body })
    run = run_command("")
    expect run.stdout.contains("records stop") and run.stdout.contains("\n0 overdue")
    expect run.stdout.contains(" 0 suspect sensors")
  })
}

test "a lag counts as an outage once it's longer than the flicker that was asked for" {
  (options, overdue) = each(("", 0), ("--flicker 3m", 1))
  with_servers(() => {
    body = garage("2027-03-01T08:57:00Z", layout)
    set_peer_behavior("sensors", Behavior { path: "/garage", body })
    run = run_command("--at 2027-03-01T09:00:00Z {options}")
    expect run.stdout.contains("\n{overdue} overdue, {1 - overdue} doubtful")
  })
}

// The program takes a few milliseconds to start, so it reads the clock just short of day 60.
fn list_without_at(arguments: Str = "") -> Text {
  scenarios.move_clock(day_60 - 100ms - Clock.now())
  printed_list(arguments)
}

test "a sensor server that's a few minutes behind gets a list for when its records stop" {
  (lag, heading) = each((3m, "2027-03-01 23:57 UTC"), (15m, "2027-03-01 23:45 UTC"))
  with_rack(a1_from_day_1, [scan_item("x", "A1", 2 * day)], lag, () => {
    list = list_without_at()
    expect rows_of(list) == ["A1 OVERDUE x 57d 23h to 59d 0h"]
    expect list.starts_with("Walking list for {heading}") and not list.contains("records stop")
  })
}

test "a sensor server that's sixteen minutes behind proves nothing" {
  with_rack(a1_from_day_1, [scan_item("x", "A1", 2 * day)], 16m, () => {
    list = list_without_at()
    expect rows_of(list)
      == ["A1 doubtful x 0d 0h to 59d 0h could have left while the sensor was out"]
    expect list.contains("The sensor records stop at 2027-03-01 23:44 UTC")
  })
}

test "a lag moves the list's time from just over a flicker to exactly fifteen minutes" {
  (lag, age) = each((2m, 0s), (2m + 1us, 2m + 1us), (15m, 15m), (15m + 1us, 0s), (-5m, 0s))
  expect default_time(day_60, day_60 - lag, 2m) == day_60 - age
}

type LagSeconds = Int where -60 <= it <= 1_200

type FlickerMinutes = Int where 0 <= it <= 16

// Moving the list's time moves both ends of its history. So one bike is first scanned at the
// earliest moment that may be read, and another is seen elsewhere while the server lags.
test "whatever the lag, the list is the one that --at prints for the right time" (
  lag_seconds: LagSeconds,
  flicker_minutes: FlickerMinutes,
) {
  (lag, flicker) = (1s * lag_seconds, 1m * flicker_minutes)
  scanned = [
    scan_item("old", "A1", -24 * day - lag),
    scan_item("moved", "A3", 2 * day),
    scan_item("moved", "street", 60 * day - 500ms),
  ]
  with_rack([("A1", -30 * day, :occupied), ("A3", day, :occupied)], scanned, lag, () => {
    right_time = day_60 - if flicker < lag <= 15m { lag } else { 50ms }
    expect list_without_at("--flicker {flicker}")
      == printed_list("--flicker {flicker} --at {right_time}")
  })
}
