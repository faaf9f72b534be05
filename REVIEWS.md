# Reviews

## 2027-01-09, of 10da462
I ran the built program against fake servers, and found three bugs, all in the code that's only
tested. I found none in `replaces`.

These went as they should:
- The edges of flickers and lags, ties, time zones, far dates, extreme options, and names with control
  characters.
- Replies that are cut short, malformed, redirected, circular or never sent, a failing second page,
  odd cursors, 3,000 pages and a page of 16 MB.
- 2,500 random racks. None gave a panic or a shortest stay above the longest. Their rows stayed the
  same when the records were shuffled, doubled (except for seal breaks, below) or given new stickers.
- The garage of 12,500 spaces took 4.5 s. A sensor with 200,000 flickers and a chain of 200,000
  stickers each took under a second.

In the cases below, day 0 is 2027-01-01 00:00 UTC and `--at` is day 60. One rack has A1 to A4 and
another has B1, which all read empty from day -40. The records are complete, and the other options
are the defaults.

### Bugs
**1. A commuter is OVERDUE on a stuck sensor that flickers, though a round found the bike elsewhere.**
- Input: A1 reads occupied from day 1, and empty for 20 seconds on day 3 and on day 5. B1 reads
  occupied from day 3.9 to day 4.1. `c` is scanned in A1 on day 2, in B1 on day 4, and in A1 on days
  6 and 59.
- Right: `A1 doubtful c 0d 0h to 56d 0h the sensor may be stuck`, and
  `A1 sensor stayed occupied when a bike came or left`. The scans show that `c` left and came back
  while the sensor only flickered, so rules 3 and 9 in NOTES.md forbid OVERDUE. The program prints
  just those rows without the flicker on day 5, or if day 4's scan is of another bike in A1.
- Got: `A1 OVERDUE c 54d 0h to 56d 0h`, and no sensor row, so the commuter is tagged. Two outages of
  5 seconds do the same. So does one flicker a day, even when `c` is found in B1 on three days.

**2. A wide wreck that's scanned in both its spaces has no row, once the second has read empty.**
- Input: A1 and A2 read occupied from day 1, and A2 reads empty for the first five minutes of day 50.
  `w` is scanned in A1 on days 2 and 58, and in A2 ten seconds after that, always marked wide.
- Right: a row for `w` with a longest stay of 59d 0h. It was in A1 on both rounds, and that sensor
  never went off. Rule 8 says that a scan in a space that it was covering doesn't cost it its row.
  Without the scan in A2, or with it ten seconds earlier, the row is
  `A1+A2 OVERDUE w 58d 0h to 59d 0h`.
- Got: no row at all, and no warning.
- README.md's limit on a latest scan in the second space is narrower than this. There the space reads
  empty after that scan, and the next scan brings the row back. Here it read empty eight days before.
  If every day's round scans A1 and then A2, the bike is OVERDUE on day 49, has no row on days 51, 60
  and 77, and is back on day 79. A seal that every scan shows intact doesn't help.

**3. A bike that a double scan shows to be wide casts no doubt on its other side.**
- Input: A1 reads occupied from day 1, and A2 and A3 from day 3. `c` is scanned in A1 on days 2 and 59.
  `w` is scanned in A3 on day 4, and in A2 twenty seconds later and on day 59. No scan has a mark.
- Right: `A1 doubtful c 0d 0h to 59d 0h a wide neighbor may have held the sensor on`, as it is when
  `w` is marked wide in A2. NOTES.md says that a marked bike casts doubt on "both its neighbors, and so
  does one that was scanned in a neighbor's space and its own within a flicker". If that was meant
  only of the neighbor whose space it was scanned in, the fault is in that sentence.
- Got: `A1 OVERDUE c 58d 0h to 59d 0h`.

### For the owner to decide
Each of these follows README.md or NOTES.md, and could still hurt someone. A1 reads occupied from
day 1 in each.

A commuter can be tagged:
- A lone commuter who's scanned daily on a stuck sensor is OVERDUE. So is one beside a wide bike
  that's never scanned, or that came later and is marked wide only at its far end.

A wreck can be missed:
- **A scan that's sent twice counts twice.** `x` has seal S1 on day 2, A1 reads empty for half of day
  5, and a scan on day 10 has `seal_broken` and S2. That's `OVERDUE x 50d 0h to 54d 12h`. With that
  record repeated, it's `CHECK x 0d 0h to 50d 0h`, and the sound sensor is listed as stuck.
- **A slip in a scan can't be taken back.** A wreck of 59 days loses its row if a scan on day 59 has
  seal `s1` for `S1`, even when it's put right 20 seconds later, or has space `a1` for `A1`. One scan
  of a commuter that names the wreck's space leaves it doubtful, however often it's scanned after
  that. Each time the sensor is listed as stuck.
- **A wrong `replaces` gives no warning.** A commuter's scan in A3 on day 59 that names the wreck's
  sticker takes the wreck off the list, and has both sensors listed as stuck.
- A bike that's scanned for 57 days in a space that the layout lacks gets no row and no warning.
- Three minutes of reading empty on day 50 take a wreck off the list, though its seal is intact on
  day 58.
- A seal that snaps by accident, or a new sticker with no old number, leaves a wreck doubtful at 0
  days. Two neighbors that are older than the records stay doubtful too.

A technician can be sent to a sound sensor:
- A wide bike holds A2 on, and a commuter who was scanned in B1 the day before is scanned in A2. A2 is
  listed as stuck.
- Eleven dips of 5 seconds, 5 seconds apart, are listed as `flickered 21 times`, since the readings
  between them count too.

## 2027-01-09, of 80078e0
A second review of the same code, where the one above didn't look. I ran the built program against
fake servers, and found four more bugs. The first three get a commuter tagged.

I tried how evidence fares as days pass and spaces join or part, scans at the clocks' edges, and
long histories. These went as they should:
- Old numbers that are learned late or out of order, and stickers that are put back.
- Lags against the real clock, and a sensor server whose clock is ahead.
- Base URLs with a path or a query, each token going with its own server's calls, gzip, a byte order
  mark, 204 and 429, a missing or doubled field, and unusual forms of RFC 3339.
- A rack of 100 wide wrecks, with three rounds a day for three years, took 17 s.

The days, the racks and the options are as in the review above, and A1 reads occupied from day 1 in
each case that doesn't say otherwise.

### Bugs
**1. A stuck sensor is trusted again, and its commuter is OVERDUE, once the next space joins the row.**
- Input: A2 reads occupied from day 3.9 to day 4.1, and again from day 59. `c` is scanned in A1 on
  day 2, in A2 on day 4, and in A1 on days 6 and 59.5. Only the last scan is marked wide.
- Right: `A1+A2 doubtful c 0d 0h to 56d 0h the sensor may be stuck`, and
  `A1 sensor stayed occupied when a bike came or left`. A1 didn't even flicker while `c` went to A2
  and came back, and hasn't read empty since, so rule 3 in NOTES.md forbids OVERDUE. The program
  prints just those rows if day 4's visit is to B1. It also finds A1 stuck without the mark.
- Got: `A1+A2 OVERDUE c 54d 0h to 56d 0h`, and no sensor row. Both its stays take day 4 for a move.
- It needs no mark. Let A1 be offline for the first five minutes of day 20, let A2 come on for good
  a minute into that, and scan `c` on day 21 too. That gives `A1+A2 OVERDUE c 39d 0h to 56d 0h`.

**2. A commuter is OVERDUE beside a marked wide bike that was scanned in the commuter's space.**
- Input: A2 also reads occupied from day 1. `w` is scanned in A1 on day 4, marked wide. A1 reads empty
  for 20 seconds on day 5. `c` is scanned in A1 on days 6 and 59, with no mark.
- Right: `c` is doubtful, by rule 3. `w` covered both spaces, was never seen elsewhere, and A2 never
  so much as flickered, so it may still stand there and hold A1 on. If its scan names A2, the row is
  `A1 doubtful c 0d 0h to 59d 0h a wide neighbor may have held the sensor on`. README.md's limit is
  only for a wide bike that's never scanned, or that came later.
- Got: `A1+A2 OVERDUE c 54d 0h to 56d 0h` and no other row, so the commuter is tagged in the wreck's
  place. An hour's outage in place of the flicker does the same.

**3. A stuck sensor that nobody mends is trusted again when the scan that exposed it leaves the history.**
- Input: `x` is scanned in A1 on day 2, and `c` there every day from day 3. `--at` is day 87.
- Right: `c` is doubtful and A1 is listed as stuck, as on day 86, or with `--history 90`. NOTES.md
  says that such a sensor "proves nothing until it has read really empty", and README.md says so too.
  Neither makes an exception for the history. If one was meant, the fault is in those sentences.
- Got: `A1 OVERDUE c 84d 0h to 86d 0h`, and no sensor row, though the program can see that this
  reading began before its scans do. With `--limit 7` it happens on day 24.

**4. A scan exactly a flicker from the end of an empty period makes all of that period false.**
- Input: A1 reads empty from day 2 on. `c` is scanned there exactly two minutes into day 2.
- Right: no rows, as with a scan one second earlier. NOTES.md asks for a scan "more than a flicker
  from both its ends".
- Got: `A1 doubtful c 0d 0h to 59d 0h could have left while the sensor was out`, and
  `A1 sensor read empty under a bike at 2027-01-03 00:02 UTC`. A scan before an arrival does the same.
  With `--flicker 0s`, so does one at the very second that the sensor comes on.

### For the owner to decide
- **A wide wreck that's nudged clear of its second space isn't OVERDUE, and its sound sensor is listed
  as stuck.** A2 reads occupied from day 1 to day 5. `w` is scanned in A1 and ten seconds later in A2
  on day 2, marked wide, and in A1 daily after that. It's `doubtful w 0d 0h to 59d 0h`, and stays
  doubtful until day 87. Without the scan in A2 it's OVERDUE. An earlier ticket kept the sensor rows
  as they were, but README.md's limits don't name this.
- **Marks and seals leave the history too.** A commuter beside a wreck that came later, and was marked
  wide only on day 4, turns OVERDUE on day 89, though both are scanned daily. A seal that was last
  recorded more than 84 days ago no longer makes a wreck CHECK.
- A commuter on a stuck sensor is OVERDUE though every scan marks the bike wide, and the only sensor
  that it could reach goes off every evening.
- A commuter leaves, is scanned 90 seconds later by the clocks, and a wreck comes 90 seconds after
  that. The sensor saw the three empty minutes, yet it's listed as stuck, and the wreck stays doubtful.
- One stray scan in an empty space on day 2 still gives a doubtful row and a sensor row on day 60, if
  there's no later scan there. A bike that has just parked there is listed under the stray sticker.
- A scan with `sticker` and `replaces` the wrong way round leaves the old sticker in the OVERDUE row,
  though 49 later rounds scan the new one. The attendant won't find that sticker on the bike.
