# Bikes That Never Left

A station garage tags the bikes that are left beyond its time limit, and must not tag a commuter who
parks in the same space every day. `overstays` is a command that tells the two apart. It reads the
rack sensors' changes from one server, and the attendants' sticker scans from another. From those it
works out the shortest and the longest time that each bike could have stood there, and prints a list
for an attendant to walk.

On this page, a *wreck* is a bike that never leaves. A *flicker* is an interruption in a sensor's
reading that's too brief to count, which by default is two minutes or less.

## Running it
To try it, you need `stet` and Python 3. Run these two commands in this folder. The second starts
small stand-ins for the two servers on your own machine, which serve the records in example/ and
stop when the program ends.

    stet build
    python3 example/with_stand_ins.py tmp/main --at 2027-03-01T09:00:00Z --seal-after 7

It prints this list:

    Walking list for 2027-03-01 09:00 UTC, with a limit of 28 days

    Aisle A
      A1     OVERDUE  NL-1001  39d 0h to 40d 0h
      A3+A4  OVERDUE  NL-1002  30d 0h to 30d 16h  tag it if seal S7 is intact

    Aisle B
      B1  CHECK     NL-1003  8d 0h to 45d 1h  tag it if seal S9 is intact
      B2  doubtful  NL-1004  3d 0h to 35d 4h  could have left while the sensor was out
      B3  sensor                              offline since 2027-02-27 14:10 UTC
      B4  seal      NL-1005  8d 0h to 10d 0h

    2 overdue, 1 doubtful, 1 suspect sensor, 1 to check, 1 to seal

The commuter in A2 isn't listed, and the wreck in A1 is, though its sensor once flickered.

For a real garage, build it with `stet release -o out/overstays`, and run that. Set `SENSORS_URL` and
`SENSORS_TOKEN` to the sensor server's address and token, and `SCANS_URL` and `SCANS_TOKEN` to those
of the attendants' server. It takes these options:

| Option | Default | Meaning |
|-|-|-|
| `--limit DAYS` | 28 | How long a bike may stay |
| `--history DAYS` | three times the limit | How far back to read |
| `--flicker TIME` | `2m` | The longest interruption in a reading to smooth over |
| `--at TIME` | now | Make the list for another time, such as `2027-03-01T09:00:00Z` |
| `--seal-after DAYS` | none | List the unsealed bikes that may have stood for longer. From 1 to one less than the limit |

With no `--at`, if the sensor server is more than a flicker behind but at most 15 minutes, the list
is made for the time when its records stop. The heading has that time, and later scans are left out.

It exits with 0 if it printed a list, 1 if a server couldn't be read or the list couldn't be written,
and 2 for a wrong option or setting. A garage of 12,500 spaces, with three million records, takes
about 3 seconds and 600 MB.

## Reading the list
A bike's row gives its spaces, what to do, its sticker, and its shortest and longest possible stay.
A wide bike trips the sensors beside its own, so its row names more than one space.

- **OVERDUE:** even the shortest possible stay exceeds the limit. Check the sticker, and tag the
  bike. If the row names a seal, tag it only if that very seal is intact.
- **CHECK:** the sensor can't prove the stay, but the bike was sealed longer ago than the limit.
  Check the sticker, and tag the bike only if the seal that the row names is intact.
- **doubtful:** only the longest stay exceeds the limit. Scan the bike, and seal it if it has no
  seal, but don't tag it. `?` is a bike that no scan names, and "or more" means that it may have
  come before the records begin.
- **seal:** with `--seal-after`, a bike that's within the limit, but has stood for a while. Put a
  seal on it, and scan it with the number. Don't tag it.
- **sensor:** the sensor needs a technician.

## Making a round
A seal is a numbered strip through the spokes and the rack, which snaps when the bike is taken out.
Whenever you scan a sealed bike, record the number if the seal is intact. If it's snapped or gone,
record it as broken, and don't tag the bike. One scan can do that and record a new seal too. Between
two scans that show it intact, a seal vouches for the bike through an outage, flickers or a wide
neighbor, so the count goes on.

**Whenever you put a new sticker on a bike, record the old number with the scan.** The bike then
keeps its count, its wide mark and its seal, and its row shows the new sticker alone.

If you can't read the old number, leave it out, and don't guess. The list then takes it for a change
of bike, so the count restarts, and the bike may drop off the list for a while. If the old sticker
was scanned there and the sensor has stayed on since, that's also listed as stuck, and the bike
can't be OVERDUE until it has read empty, or that scan has left the history. So seal the bike, or
record the seal that it has, which makes it CHECK when the limit has passed again. If you learn the
old number later, record it with any scan of the new sticker, and the count comes back.

NOTES.md has the finer rules.

## Limits
- **A trip that leaves no trace counts as staying.** If a sensor stays on for the whole of every
  trip and no scan gives that away, a commuter is called overdue. That can happen on a stuck sensor
  that only one commuter uses, or beside a wide bike that's never scanned, or that came later and
  wasn't scanned in the space next door, or was never shown to be wide. So scan every bike, and mark
  the wide ones, or scan them in both their spaces within a flicker. A seal lifts this from when it's
  put on, since the next trip snaps it.
- **A sensor that misses a bike restarts its count,** if no round finds the bike meanwhile. Those
  records are exactly a real empty period's. A seal doesn't lift this.
- **A wreck beside a bike that may be wide stays doubtful** for as long as both stand there. That's
  so for two neighbors that are both older than the records, and on the clear side of a bike that was
  marked wide or scanned in two spaces at once. It's also so where a wide bike was scanned before the
  wreck came, until that bike is seen elsewhere or its spaces read empty. A seal lifts this, and does
  the same for a wreck on a stuck sensor: once it has been worn for longer than the limit, the row
  says CHECK.
- **A wide bike whose latest scan was in its second space can drop off the list** until its next
  scan, if that space reads empty afterward, or another bike is then scanned there. So scan it last in
  its own. A seal doesn't lift this.
- **A wide wreck that's nudged clear of its second space turns doubtful,** if it was scanned in both
  before then. Its sound sensor is listed as stuck.
- **A seal that snaps by accident restarts a wreck's count,** since it looks just like a trip. If the
  sensor stayed on, it's also listed as stuck, and proves nothing until it has read empty, or the
  seal's last scan has left the history. So put a new seal on, which makes the wreck CHECK when the
  limit has passed again.
- **A scan counts only while it's within the history,** which is 84 days by default. So a stuck
  sensor that nobody mends is trusted again once the scan that exposed it is older than that. Its
  row goes, and its commuter can be called overdue. Wide marks and seals lapse in the same way. So
  have a listed sensor mended before then, and run with a longer `--history` until it is. Mark wide
  bikes and record seals on every round.
- **A wrong old number makes one bike of two,** if it's another scanned bike's. They then share one
  row at most, and either can lose its own count or be given the other's.
- **A slip in a scan can't be taken back,** whether it's in the space, the sticker, the seal or
  `replaces`. It can cost a wreck its row, and have a sound sensor listed. With `sticker` and
  `replaces` the wrong way round, the row shows the old sticker.
- **A bike that's scanned in a space that the layout lacks gets no row,** and there's no warning.

## The servers
Every call is a GET with the server's bearer token, over https unless the server is on the same
machine. Times are RFC 3339.

**Sensors, `/garage`** gives the aisles in walking order, and the time up to which the changes are
complete. Spaces that follow each other in a rack are neighbors.

    {"recorded_until": "2027-03-01T09:00:00Z",
     "aisles": [{"name": "A", "racks": [["A1", "A2", "A3"], ["A4", "A5"]]}]}

**Sensors, `/changes?from=TIME&until=TIME`** gives the changes in that period, and each sensor's last
one before it. A state is `occupied`, `empty` or `offline`. An outage, even the server's own, is an
`offline` for each sensor, and lasts until that sensor's next change.

    {"items": [{"space": "A1", "at": "2027-01-20T09:30:00Z", "state": "occupied"}], "next": "p2"}

**Attendants, `/scans?from=TIME&until=TIME`** gives the scans in that period. `"wide": true` marks a
bike that reaches into the next space. A scan has no mark if that's false, null or left out.

    {"items": [{"sticker": "NL-1001", "space": "A1", "at": "2027-01-21T09:00:00Z", "wide": true}]}

`"seal": "S1"` says that the attendant put that seal on, or found it intact, and can't be blank.
`"seal_broken": true` says that one was snapped or gone. A scan may have both. Either says nothing if
it's null or left out, and nor does `"seal_broken": false`. If a scan with both comes again within a
flicker, for the same bike, space and number, that's no second break.

`"replaces": "NL-1001"` says that the attendant put the scan's sticker on the bike that had that
one, and can't be blank. It says nothing if it's null or left out, or names the scan's own sticker,
or one that no scan in the records has. A sticker's number must never be given to another bike.

While a reply has a `next`, the call is made again with that as `cursor`. On the last page it's
null or left out, and not `""`. A page may be up to 16 MB. Items may come in any order, but those at
the same moment must be in the order they happened.

## What's proved, and what's tested
Some rules are *proved*, which means that the compiler has checked them for any records that the
servers could send. The rest are only *tested*, on many examples.

It's proved that a bike is OVERDUE only if it was scanned longer ago than the limit, and the records
since then show no plain sign of a trip. Such a sign is a scan elsewhere, another bike in its space,
a broken seal, or its sensor being off for longer than a flicker with no seal to vouch for that time.
It's also proved that no sticker and no space is in two bikes' rows, and that no list is printed
until both servers have sent their last page.

No proof can say that the records are true. A stuck sensor or a wide neighbor can make a commuter
look like a wreck, and noticing those is only tested. So it's tested, and not proved, that commuters
are spared. The rest of this section says exactly what's covered.

**Proved, of reading the servers:**
- The list is printed only after the changes and the scans have each given a page with no `next`, and
  no request for a page has failed for good.
- A layout that names a space twice is refused.

**Proved, of new stickers:**
- Applying `replaces` loses no scan, and changes nothing but stickers. With no `replaces`, it changes
  nothing at all.
- A sticker and the one that it replaces are one bike, in all of their scans.
- Two stickers are one bike only if `replaces` links them, directly or through other scanned stickers.

**Proved, of scans that are sent twice:** a scan with both a seal and a break loses the break exactly
when one before it, by at most a flicker, had a break and the same bike, space and number. Nothing
else in any scan changes. The proofs below take the scans as this and `replaces` leave them.

**Proved, of the list against the records:**
- **No sticker is in two bikes' rows, and no space is.**
- **A row says OVERDUE exactly when its shortest stay exceeds the limit.**
- **The shortest stay is borne out by the records.** The bike has a scan that's at least that old,
  counting back from where the sensor records stop. Since that scan:
  - It was scanned only in its row's spaces, which are at most three neighbors in a rack. A `seal`
    row may name fewer of them.
  - No other bike was scanned in its latest space, or after it in any of its other spaces.
  - No later scan found its seal broken, and no seal that it showed was swapped for another.
  - The sensor in its latest space was never empty or out for longer than a flicker. Flickers add up,
    unless there's a longer occupied reading between them. The one exception is the time between two
    scans that show the same seal, if that hasn't been broken since.
- **A space where one bike may have stood too long is on the list.** That's so if, for longer than the
  limit and up to the list's time, the records show that:
  - The space read occupied at some time, or had a scan.
  - It never read empty for longer than a flicker.
  - Any bike that was scanned there was the only one, and was scanned nowhere else. The row then has
    that bike's sticker, and a longest stay that covers all of that time.
  - No scan there showed a seal that was then found broken or swapped, or had both a seal and a break.

  That leaves out a wide bike that's scanned in two spaces, whose row is only tested.

**Proved, of one scanned bike's stays.** These rules take as given which empty periods are real, which
spaces the bike covered, and what doubts there are, such as a stuck sensor or a wide neighbor. Finding
those and passing them on is only tested. A bike *was away* when its space was really empty, another
bike was scanned there, or it was scanned in a space that it wasn't covering.
- The shortest stay doesn't reach back past a time when the bike was away, whatever its seal says, or
  past a scan with another number than the seal that it wore.
- Nor does it reach back past a doubt. A seal can set aside a wide neighbor's doubt only for the time
  between its scans, and never a stuck sensor's.
- A bike gets the whole count from a scan to its sensor's last occupied reading, if since that scan:
  - There was no doubt, no other bike in its space, and no scan of it outside the spaces that it
    covers now.
  - The sensor was never empty or out for longer than a flicker, at one go or added up.
  - No scan found a seal broken, or with a number unlike an earlier one.
- The longest stay that one space gives begins when the bike was last away, or at the last scan of a
  seal that was then found broken or swapped, whichever is later. A later scan with both a seal and a
  break may begin it too. With none of these, it's open-ended.
- A row says CHECK exactly when the bike isn't OVERDUE, may be over the limit, and is counted as
  having worn a seal for longer than the limit. That count starts at a scan that showed the seal, and
  since then there has been no break, and the bike hasn't been away.

**Only tested:**
- That a commuter is spared on a stuck sensor, beside a wide bike or in a space where one was scanned.
  That includes a sensor that only flickered while the sticker in its space changed twice, or while a
  bike went elsewhere and came back.
- That no needless doubt keeps a bike from being OVERDUE.
- That a wide bike's other space isn't listed again as a `?`, and that it keeps its row, with the
  longest stay that any of its spaces gives it, whichever was scanned last.
- Listing suspect sensors, and the bikes to seal, and no other bike that's within the limit.
- That a bike's seal is noticed at all and counted from its first scan, that it lifts all the doubts
  that it should, that it's applied rightly to a wide bike's other spaces, and that its break shows a
  stuck sensor.
- That sending a scan twice leaves the whole list as it was.
- That the sticker which a row shows is the newest of the bike's.
- Applying the options, choosing the list's time, following the cursors, and decoding each item into
  the records, with its `replaces`.
- Printing each row once and in walking order, with its stays rounded outward and its seal's number,
  and the counts in the last line.

The tests include simulated racks in which each bike's true stay is known, and has to lie between
the two bounds. They have flickers, outages, stuck sensors, sensors that miss a bike, marked and
unmarked wide bikes over two or three spaces, bikes with no sticker, bikes older than the records,
seals and a sensor server that lags. They leave out what no records could show: a trip with no
trace, a bike that a sensor misses and no round finds, and a seal that snaps by accident. They also
leave out scans of a wide bike in its other spaces, and clocks that differ. Smaller simulations have
those, and check that the commuter beside a wide bike or in its place is spared, and that a wide
wreck's longest stay reaches back to its arrival. A plain model of the rules for seals is compared
with one bike's stays, day by day. New stickers are tested on generated rounds in which it's known
which bike each scan was of.

## Finding your way in the code
SPEC.md is the owner's brief. `stet test` runs the tests, and .ci/run has the checks that every
change has to pass.

| In src/ | What it does |
|-|-|
| main, sensors, attendants, feed | They read the options and the two servers |
| stickers, seals, scans | They join a bike's stickers, find its seal's breaks, and look up its scans |
| timeline, space, racks | They turn a sensor's changes into periods, and join those to the scans |
| wide, faults, doubts | They find wide bikes and suspect sensors, and the trips that those could hide |
| stay | It measures one bike's shortest and longest stay |
| survey, report | They walk the garage to choose the rows, and word the list |

A module's tests are in the .tests file of the same name. Those in src/lists/ run the whole command,
and are grouped by subject. garage.tests and wide_racks.tests have the simulated racks. The scripts in
test/ run the built program on a garage of 12,500 spaces, and on the example above.
