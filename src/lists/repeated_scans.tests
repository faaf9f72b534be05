// Whole lists on day 60, for scans that are sent twice.
import server/scenarios { Behavior, Peers, set_peer_behavior }
import ../helpers { a1_and_a2_from_day_1, a1_from_day_1, day, interrupted_once }
import ../main {
  Servers, a1_is_stuck, day_60, expect_rows, one_page, printed_list, rows_of, scan_item, with_rack,
}

with scenarios
with Peers = Servers()

const renewed = `"seal_broken": true, "seal": "S2"`

test "a scan that renews a seal is no second break when it comes again within a flicker" {
  once: List<Text> = ["A1 OVERDUE x 50d 0h to 54d 12h tag it if seal S2 is intact"]
  twice: List<Text> = ["A1 CHECK x 0d 0h to 50d 0h tag it if seal S2 is intact", a1_is_stuck]
  (later, expected) = each((0s, once), (20s, once), (120s, once), (121s, twice))
  renewals = [0s, later].map(delay => scan_item("x", "A1", 10 * day + delay, renewed))

  expect_rows(
    interrupted_once(:empty, 5 * day, 12h),
    renewals + [scan_item("x", "A1", 2 * day, `"seal": "S1"`)],
    expected,
  )
}

test "a renewal is a repeat only in the same space, with the same number and the same bike" {
  (sticker, name, fields, stays) = each(
    ("y", "A1", `"seal": "S2", "replaces": "x"`, "OVERDUE y 50d 0h to 59d 0h"),
    ("x", "A1", `"seal": "S3"`, "CHECK x 0d 0h to 50d 0h"),
    ("x", "A2", `"seal": "S2"`, "OVERDUE x 49d 23h to 50d 0h"),
  )
  scanned = [
    scan_item(sticker, name, 10 * day + 20s, "\"seal_broken\": true, {fields}"),
    scan_item("x", "A1", 10 * day, renewed),
  ]
  with_rack(a1_and_a2_from_day_1, scanned, 0s, () => {
    expect rows_of(printed_list("--at {day_60}"))[0].starts_with("A1+A2 {stays}")
  })
}

test "a repeat may follow another, each within the flicker that was asked for" {
  (flicker, verdict) = each(("5m", "OVERDUE"), ("299s", "CHECK"))
  scanned = [0s, 5m, 10m].map(delay => scan_item("x", "A1", 10 * day + delay, renewed))

  with_rack(a1_from_day_1, scanned, 0s, () => {
    expect rows_of(printed_list("--at {day_60} --flicker {flicker}"))[0].starts_with("A1 {verdict}")
  })
}

// ## Drawn scans

type Sticker = x | y

type Spot = a1 | a2 | street

type Number = s1 | s2

// A scan with any of the API's fields. Its round is on one of a few days, so that some coincide.
data Sent {
  sticker: Sticker,
  space: Spot,
  round: Round,
  is_wide: Bool,
  seal: Number?,
  is_seal_broken: Bool,
  replaces: Sticker?,
}

type Round = Int where 1 <= it <= 5

fn Sent.item(self) -> Text {
  var fields = "\"wide\": {@is_wide}, \"seal_broken\": {@is_seal_broken}"
  if @seal is some(number) { fields.add(", \"seal\": \"{number.name}\"") }
  if @replaces is some(other) { fields.add(", \"replaces\": \"{other.name}\"") }
  scan_item(@sticker.name, @space.name.upper_ascii(), 10 * day * @round, fields)
}

test "whichever scans are sent twice in a row, the list is the same" (sent: List<(Sent, Bool)>) {
  once = sent.map(((scan, _)) => scan.item())
  twice = sent.flat_map(((scan, is_repeated)) => List.filled(1 + Int(is_repeated), scan.item()))
  with_rack(a1_and_a2_from_day_1 + interrupted_once(:offline, 25 * day, 1h), once, 0s, () => {
    expected = printed_list("--at {day_60} --limit 5 --history 84")
    set_peer_behavior("scans", Behavior { path: "/scans", body: one_page(twice) })
    expect printed_list("--at {day_60} --limit 5 --history 84") == expected
  })
}
