# Notes

## Open questions
None.

## Rules that must always hold
1. A job is never called within the limit if a minute of its shift went unmeasured, if a meter was
   overloaded while the job was there, or if nothing was measured at all.
2. Every minute of a shift is counted once, as measured or as unmeasured.
3. A dose is the sum of what each second adds under my limit and exchange rate. Decibels are never
   averaged. A dose over 100% is always called over the limit, by however little, and one of exactly
   100% never is.
4. The areas' doses add up to the job's, and the area that's named first contributes most.
5. A reading that arrives twice or out of order counts once, and never hides a louder one or an
   overload.
6. What the server has confirmed is never lost, and trying out a rota changes nothing.
7. Only a hygienist can see or change rotas, the limit and assumed levels, and only an area's meter
   can send its readings.
8. A week's dose and minutes come from exactly the days that JOB would show, each counted once, and
   its areas add up to its total.
9. A week is never called within the limit if any of its shifts had an unmeasured or overloaded
   minute, or no minute at all.
10. A quiet week never hides a loud day: every day that's over the limit is counted in `days_over`.
11. An assumed level never replaces or changes a reading, and adds to a dose only for seconds in its
    own area that have none.
12. With no assumed levels, every report is exactly as if there had never been any.
13. Every report names the zone that its shifts were placed in.
14. Doses that the formula makes equal are treated as equal, at any accepted level, limit and exchange
    rate, whether they were heard or assumed.

## Other rules
- Every level counts toward a dose, however quiet.
- A reading can't be struck out.
- An area is what one meter hears, so a large hall is several areas.
- A meter's clock may be a minute fast, so a job can be called `within` up to a minute before its
  shift ends.
- A meter's reply names only the reading's seconds, and not its area, level or status.
- Where readings cover the same second, the louder counts. If METERS gives an area two tokens, as
  while one is being replaced, they count as one meter.
- An overload marks every minute that its reading touches. Such a minute still counts as measured if
  all its seconds were heard, and its levels still add to the dose.
- The seconds that were heard in an unmeasured minute add to the dose.
- A rota may name an area that has no meter. Its minutes are unmeasured, as are those that end more
  than a minute from now.
- A second with no reading adds to the dose at its area's assumed level, if there is one. That goes
  for every date, so a shift that's still to come can already be `over`.
- A figure that rests on an assumed level has no mark but the `>=` of its unmeasured minutes. A quieter
  reading that comes later lowers it, and can end an `over`.
- While any area has an assumed level, every report lists them all under its heading, even those
  that it doesn't use.
- An assumed level is read like a meter's level or the limit, by its value, so `85.50` is 85.5. It can
  be set before a limit is chosen. If the name and the level are both bad, the name is refused.
- There's no default limit, so reports are refused until one is chosen. A new limit or exchange rate
  applies to every day's report, past ones included, and so does a new `--zone`.
- A rota is a pattern of 1 to 56 days, which begins on the rota's date and repeats by calendar days
  until the job's next rota. A single shift, or `off`, is a pattern of one day.
- A job that's off on a day, or has no rota yet, is left out of REPORT, and JOB and WHATIF refuse it.
- A count is digits and then `x`, and is shown without leading zeros. A count with nothing after it is
  an empty part. A pattern with several faults is refused for the first, and no pattern at all gets
  `ERR shift`.
- Each time in a shift is the next one that the clock shows, so `06:00 press 06:00` lasts 24 hours.
  A shift can't be longer than that by the clock.
- When the clocks change, a shift has the minutes that really passed. A skipped time means the moment
  of the jump. A repeated time means its first showing, even in mid-shift, except at the end of a
  shift.
- A shift that the clocks skip altogether has no minutes. Its verdict is `unknown`, and WHATIF gives
  no figure for a change to or from it. In a week it counts as a shift, marks the total `>=`, and
  leaves WEEK WHATIF with no figure for the change.
- Time zones' rules are built in, so a change in the law needs a new build.
- A week is the seven days from any date. Each shift that begins in it counts whole, so a minute in
  which two shifts overlap counts in both. Its dose is the sum of its days' exact doses, divided by five.
- Areas with equal doses are listed in the rota's order. In a week that's the order first visited,
  going through one day's shift before the next, even if they overlap. Jobs with the same verdict
  and equal doses go in order of name.
- WHATIF gives a figure for the change only if both shifts are fully measured with no overload. It's
  the difference between the two doses as they're shown.
- A report uses the limit, the rotas and the assumed levels as they were when it began. In REPORT and
  WEEK REPORT, each job's row counts the readings that were saved by its turn, so one that arrives
  meanwhile may be in some rows and not in others.
- A week that runs past the year 9999 gets `ERR far` even if nobody works in it, and so does one with
  a shift that would end after that year.
- Hygienists' requests take turns, so one may wait for a row of each long report that's under way.
- Readings are kept for good, and an old one is accepted at any time.
- There may be 1,000 jobs with 4,000 rotas each, and 100 areas with an assumed level. A request's line
  may have 4,096 bytes, and a datagram 512. A connection is closed after 15 idle minutes.
