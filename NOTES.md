# Notes

## Open questions
- Should quiet sound be left out of a dose? Some regulators ignore levels under 80 dB. The brief
  names only a limit and an exchange rate, so every level counts, which can only raise a dose.
- Should the hygienist be able to strike out a reading, such as one taken with a calibrator on the
  microphone? The brief doesn't say so, and a saved reading stays for good.
- Can an area have several meters? If they stood in for each other, a quiet one could hide that a
  loud one had failed. So an area is what one meter hears, and a large hall is several areas.
- When the clocks go back, which 01:30 does a move in mid-shift mean? It's taken as the first. So in
  London on 2024-10-26, `22:00 press 01:30 office 06:00`, at 88 dB and 50 dB under `LIMIT 85 3`, is
  `within` at 87.6%, though the second would be over 112%. Such a shift could be called `unknown`.
- Should a reading be refused until its last second has passed? A meter's clock may be a minute fast,
  so a job can be called `within` up to a minute before its shift ends. Refusing would leave gaps
  from any meter that's a little fast.
- Should a meter's reply name the area, level and status too? `OK 600 60` is the same for every
  reading of those seconds. A sender with two in flight on one socket, such as a gateway or a meter
  that's correcting itself, could take one's reply for the other's and never resend an overload.
  README.md tells senders to avoid that, since a longer reply could break meters that are in use.

## Rules that must always hold
1. A job is never called within the limit if a minute of its shift went unmeasured, if a meter was
   overloaded while the job was there, or if nothing was measured at all.
2. Every minute of a shift is counted once, as measured or as unmeasured.
3. A dose is the sum of what each second adds under my limit and exchange rate. Decibels are never
   averaged, and a dose over 100% is always called over the limit.
4. The areas' doses add up to the job's, and the area that's named first contributes most.
5. A reading that arrives twice or out of order counts once, and never hides a louder one or an
   overload.
6. What the server has confirmed is never lost, and trying out a rota changes nothing.
7. Only a hygienist can see or change rotas and the limit, and only an area's meter can speak for it.

## Other rules
- Where readings cover the same second, the louder counts. If METERS gives an area two tokens, as
  while one is being replaced, they count as one meter.
- An overload marks every minute that its reading touches. Such a minute still counts as measured if
  all its seconds were heard, and its levels still add to the dose.
- The seconds that were heard in an unmeasured minute add to the dose.
- A rota may name an area that has no meter. Its minutes are unmeasured, as are those that end more
  than a minute from now.
- There's no default limit, so reports are refused until one is chosen. A new limit or exchange rate
  applies to every day's report, past ones included, and so does a new `--zone`.
- A rota applies on every day of the week, until the job's next one. A job that's off, or has no rota
  yet, is left out of REPORT, and JOB and WHATIF refuse it.
- Each time in a shift is the next one that the clock shows, so `06:00 press 06:00` lasts 24 hours.
  A shift can't be longer than that by the clock.
- When the clocks change, a shift has the minutes that really passed. A skipped time means the moment
  of the jump. A repeated time means its first showing, except at the end of a shift.
- A shift that the clocks skip altogether has no minutes. Its verdict is `unknown`, and WHATIF gives
  no figure for a change to or from it.
- Time zones' rules are built in, so a change in the law needs a new build.
- Areas with equal doses are listed in the rota's order.
- WHATIF gives a figure for the change only if both shifts are fully measured with no overload. It's
  the difference between the two doses as they're shown.
- REPORT uses the limit and the rotas as they were when it began. Each job's row counts the readings
  that were saved by its turn, so one that arrives meanwhile may be in some rows and not in others.
- A shutdown gives reports under four seconds to finish. One that's cut short gets `ERR stopping`, and
  none of its rows.
- Readings are kept for good, and an old one is accepted at any time.
- There may be 1,000 jobs with 4,000 rotas each. A line may have 4,096 bytes, and a datagram 512. A
  connection is closed after 15 idle minutes.
