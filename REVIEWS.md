# Reviews

## 2027-01-09, of 10da462
I ran the built program against fake servers, and found three bugs, all in the code that's only
tested. I found none in `replaces`.

These went as they should:
- The edges of flickers and lags, ties, time zones, far dates, extreme options, and names with control
  characters.
- Replies that are cut short, malformed, redirected, circular or never sent, a failing second page,
  odd cursors, 3,000 pages and a page of 16 MB.
- 2,500 random racks. None gave a panic or a shortest stay above the longest. Their rows stayed the
  same when the records were shuffled, doubled (except for seal breaks, below) or given new stickers.
- The garage of 12,500 spaces took 4.5 s. A sensor with 200,000 flickers and a chain of 200,000
  stickers each took under a second.

In the cases below, day 0 is 2027-01-01 00:00 UTC and `--at` is day 60. One rack has A1 to A4 and
another has B1, which all read empty from day -40. The records are complete, and the other options
are the defaults.

### Bugs
**1. A commuter is OVERDUE on a stuck sensor that flickers, though a round found the bike elsewhere.**
- Input: A1 reads occupied from day 1, and empty for 20 seconds on day 3 and on day 5. B1 reads
  occupied from day 3.9 to day 4.1. `c` is scanned in A1 on day 2, in B1 on day 4, and in A1 on days
  6 and 59.
- Right: `A1 doubtful c 0d 0h to 56d 0h the sensor may be stuck`, and
  `A1 sensor stayed occupied when a bike came or left`. The scans show that `c` left and came back
  while the sensor only flickered, so rules 3 and 9 in NOTES.md forbid OVERDUE. The program prints
  just those rows without the flicker on day 5, or if day 4's scan is of another bike in A1.
- Got: `A1 OVERDUE c 54d 0h to 56d 0h`, and no sensor row, so the commuter is tagged. Two outages of
  5 seconds do the same. So does one flicker a day, even when `c` is found in B1 on three days.

**2. A wide wreck that's scanned in both its spaces has no row, once the second has read empty.**
- Input: A1 and A2 read occupied from day 1, and A2 reads empty for the first five minutes of day 50.
  `w` is scanned in A1 on days 2 and 58, and in A2 ten seconds after that, always marked wide.
- Right: a row for `w` with a longest stay of 59d 0h. It was in A1 on both rounds, and that sensor
  never went off. Rule 8 says that a scan in a space that it was covering doesn't cost it its row.
  Without the scan in A2, or with it ten seconds earlier, the row is
  `A1+A2 OVERDUE w 58d 0h to 59d 0h`.
- Got: no row at all, and no warning.
- README.md's limit on a latest scan in the second space is narrower than this. There the space reads
  empty after that scan, and the next scan brings the row back. Here it read empty eight days before.
  If every day's round scans A1 and then A2, the bike is OVERDUE on day 49, has no row on days 51, 60
  and 77, and is back on day 79. A seal that every scan shows intact doesn't help.

**3. A bike that a double scan shows to be wide casts no doubt on its other side.**
- Input: A1 reads occupied from day 1, and A2 and A3 from day 3. `c` is scanned in A1 on days 2 and 59.
  `w` is scanned in A3 on day 4, and in A2 twenty seconds later and on day 59. No scan has a mark.
- Right: `A1 doubtful c 0d 0h to 59d 0h a wide neighbor may have held the sensor on`, as it is when
  `w` is marked wide in A2. NOTES.md says that a marked bike casts doubt on "both its neighbors, and so
  does one that was scanned in a neighbor's space and its own within a flicker". If that was meant
  only of the neighbor whose space it was scanned in, the fault is in that sentence.
- Got: `A1 OVERDUE c 58d 0h to 59d 0h`.

### For the owner to decide
Each of these follows README.md or NOTES.md, and could still hurt someone. A1 reads occupied from
day 1 in each.

A commuter can be tagged:
- A lone commuter who's scanned daily on a stuck sensor is OVERDUE. So is one beside a wide bike
  that's never scanned, or that came later and is marked wide only at its far end.

A wreck can be missed:
- **A scan that's sent twice counts twice.** `x` has seal S1 on day 2, A1 reads empty for half of day
  5, and a scan on day 10 has `seal_broken` and S2. That's `OVERDUE x 50d 0h to 54d 12h`. With that
  record repeated, it's `CHECK x 0d 0h to 50d 0h`, and the sound sensor is listed as stuck.
- **A slip in a scan can't be taken back.** A wreck of 59 days loses its row if a scan on day 59 has
  seal `s1` for `S1`, even when it's put right 20 seconds later, or has space `a1` for `A1`. One scan
  of a commuter that names the wreck's space leaves it doubtful, however often it's scanned after
  that. Each time the sensor is listed as stuck.
- **A wrong `replaces` gives no warning.** A commuter's scan in A3 on day 59 that names the wreck's
  sticker takes the wreck off the list, and has both sensors listed as stuck.
- A bike that's scanned for 57 days in a space that the layout lacks gets no row and no warning.
- Three minutes of reading empty on day 50 take a wreck off the list, though its seal is intact on
  day 58.
- A seal that snaps by accident, or a new sticker with no old number, leaves a wreck doubtful at 0
  days. Two neighbors that are older than the records stay doubtful too.

A technician can be sent to a sound sensor:
- A wide bike holds A2 on, and a commuter who was scanned in B1 the day before is scanned in A2. A2 is
  listed as stuck.
- Eleven dips of 5 seconds, 5 seconds apart, are listed as `flickered 21 times`, since the readings
  between them count too.
