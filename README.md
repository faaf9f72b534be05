# Bikes That Never Left

`overstays` joins a station garage's rack sensors to the attendants' sticker scans. It works out the
shortest and longest time that each bike could have stood there, and prints a walking list:

    Walking list for 2027-03-01 09:00 UTC, with a limit of 28 days

    Aisle A
      A1     OVERDUE   NL-1001  39d 0h to 40d 0h
      A4+A5  OVERDUE   NL-1002  30d 2h to 30d 9h
      A8     doubtful  NL-1003  3d 0h to 35d 4h   could have left while the sensor was out
      A9     sensor                               offline since 2027-02-27 14:10 UTC

    2 overdue, 1 doubtful, 1 suspect sensor

- **OVERDUE:** even the shortest possible stay exceeds the limit. Check the sticker, and tag the bike.
- **doubtful:** only the longest does. Scan the bike, but don't tag it. `?` is a bike that no scan
  names, and "or more" means that it may have come before the records begin.
- **sensor:** the sensor needs a technician.

NOTES.md has the finer rules.

## Limits
- **A trip that leaves no trace counts as staying.** If a sensor stays on for the whole of every
  trip and no scan gives that away, a commuter is called overdue. That can happen on a stuck sensor
  that only one commuter uses, or beside a wide bike that's never scanned, or that came later and
  wasn't marked `wide` in the space next door. So scan every bike, and mark the wide ones.
- **A sensor that misses a bike restarts its count,** if no round finds the bike meanwhile. Those
  records are exactly a real empty period's.
- **A wreck beside a bike that may be wide stays doubtful** for as long as both stand there. That's
  so for two neighbors that are both older than the records, and on the clear side of a marked wide
  bike. Someone has to judge those by eye.
- **A wide bike whose latest scan was in its second space can drop off the list** until its next
  scan, if that space then reads empty or another bike is scanned there. So scan it in its own.

## Running it

    stet release -o out/overstays
    export SENSORS_URL=https://sensors.example SENSORS_TOKEN=...
    export SCANS_URL=https://scans.example SCANS_TOKEN=...
    out/overstays --limit 14

| Option | Default | Meaning |
|-|-|-|
| `--limit DAYS` | 28 | How long a bike may stay |
| `--history DAYS` | three times the limit | How far back to read |
| `--flicker TIME` | `2m` | The longest break in a reading to smooth over |
| `--at TIME` | now | Make the list for another time, such as `2027-03-01T09:00:00Z` |

With no `--at`, if the sensor server is more than a flicker behind but at most 15 minutes, the list
is made for the time when its records stop. The heading has that time, and later scans are left out.

It exits with 0 if it printed a list, 1 if a server couldn't be read or the list couldn't be written,
and 2 for a wrong option or setting. A garage of 12,500 spaces, with three million records, takes
about 3 seconds and 500 MB.

## The servers
Every call is a GET with the server's bearer token, over https unless the server is on the same
machine. Times are RFC 3339.

**Sensors, `/garage`** gives the aisles in walking order, and the time up to which the changes are
complete. Spaces that follow each other in a rack are neighbors.

    {"recorded_until": "2027-03-01T09:00:00Z",
     "aisles": [{"name": "A", "racks": [["A1", "A2", "A3"], ["A4", "A5"]]}]}

**Sensors, `/changes?from=TIME&until=TIME`** gives the changes in that period, and each sensor's last
one before it. A state is `occupied`, `empty` or `offline`. An outage, even the server's own, is an
`offline` for each sensor, and lasts until that sensor's next change.

    {"items": [{"space": "A1", "at": "2027-01-20T09:30:00Z", "state": "occupied"}], "next": "p2"}

**Attendants, `/scans?from=TIME&until=TIME`** gives the scans in that period. `"wide": true` marks a
bike that reaches into the next space. A scan has no mark if that's false, null or left out.

    {"items": [{"sticker": "NL-1001", "space": "A1", "at": "2027-01-21T09:00:00Z", "wide": true}]}

While a reply has a `next`, the call is made again with that as `cursor`. On the last page it's
null or left out, and not `""`. A page may be up to 16 MB. Items may come in any order, but those at
the same moment must be in the order they happened.

## What's proved, and what's tested
**Proved,** from the servers' decoded records to the findings that the list is printed from:
- **No bike is listed twice.** No sticker is in two bikes' rows, and no space is. A layout that
  names a space twice is refused.
- **The shortest stay is borne out by the records.** The bike has a scan that's at least that old,
  counting back from where the sensor records stop. Since that scan:
  - it was scanned only in its row's spaces, which are at most three neighbors in a rack
  - no other bike was scanned in a space after it was, or at all in the space of its last scan
  - that last space's sensor was never empty or out for longer than a flicker, either at one go or
    in flickers that add up with no longer occupied reading between them.
- **A space where one bike may have stood too long is on the list.** That's so if there's a period
  within the history that ends now and is longer than the limit, in which:
  - the space read occupied or had a scan at some time
  - there was no part of an empty period that was longer than a flicker
  - any bike that was scanned there was the only one, and was scanned nowhere else. The row then
    has that bike's sticker, and a longest stay that covers the period.

  That leaves out a wide bike that's scanned in two spaces. It's only tested that it keeps its row,
  if its latest scan was in its own.

**Proved,** of the evidence that was gathered for one scanned bike:
- Its row says OVERDUE exactly when its shortest stay exceeds the limit.
- The shortest stay doesn't reach back past a stuck sensor or a wide neighbor that was found.
- If there's a scan with no such doubt since, no sighting elsewhere, no other bike in its space and
  no flickers that add up to more than one, the bike gets the whole count from that scan to its
  sensor's last occupied reading.
- The longest stay reaches back exactly to the last real empty period, sighting elsewhere or scan
  of another bike in its space. With none of those, it's open-ended. A scan in a space that the bike
  was found to be covering at the time isn't a sighting elsewhere.

**Proved,** of the calls: the list is printed only after each feed has given a page with no `next`,
and no request for a page has failed for good.

**Only tested:**
- Finding wide bikes, stuck sensors and false empty periods, and listing suspect sensors. So it's
  only tested that a commuter beside a wide bike is spared, that a wide bike's other space isn't
  listed as a `?`, that no bike is OVERDUE on a sensor that only flickered through two changes of
  bike, and that no needless doubt keeps a bike from being OVERDUE.
- That a bike within the limit stays off the list.
- Choosing the list's time, following the cursors, and decoding each item into the records.
- Printing each finding once and in walking order, with its stays rounded outward.

The tests include simulated racks in which each bike's true stay is known, and has to lie between
the two bounds. They have flickers, outages, stuck sensors, sensors that miss a bike, marked and
unmarked wide bikes over two or three spaces, bikes with no sticker, bikes older than the records
and a sensor server that lags. They leave out what no records could show: a trip with no trace, and
a bike that a sensor misses and no round finds. They also leave out scans of a wide bike in its
other spaces, and clocks that differ. Smaller simulations have those, and check that the commuter
beside a wide bike is spared, and that a wide wreck's longest stay is its true one.
