# Notes

## Open questions
None.

## Rules that must always hold
1. A day or a week is never called within the limit if one of its shifts had an unmeasured minute, a
   minute in which the meter was overloaded while the job was there, or no minute at all.
2. The figures add up. Every minute of a shift is counted once, as measured or as unmeasured. A week's
   dose and minutes come from exactly the days that JOB would show, each counted once. In a day or a
   week, the areas' doses add up to the total, and the area that's named first contributes most.
3. A dose is the sum of what each second adds under the chosen limit and exchange rate. Decibels are
   never averaged.
4. A dose over 100% is always called over the limit, by however little, and one of exactly 100% never
   is. A quiet week never hides a loud day, since every day that's over is counted in `days_over`.
5. Doses that the formula makes equal are treated as equal, at any accepted level, limit and exchange
   rate, whether they were heard or assumed.
6. A reading that arrives twice or out of order counts once, and never hides a louder one or an
   overload.
7. An assumed level never replaces or changes a reading, and adds to a dose only for seconds in its
   own area that have none.
8. Every report names the zone that its shifts were placed in.
9. What the server has confirmed is never lost, and trying out a rota changes nothing.
10. Only a hygienist can see or change rotas, the limit and assumed levels, and only an area's meter
    can send its readings.

## Other rules
### Readings
- Every level counts toward a dose, however quiet.
- An area is what one meter hears, so a large hall is several areas. If METERS gives an area two
  tokens, as while one is being replaced, they count as one meter.
- A meter's clock may be a minute fast, so a job can be called `within` up to a minute before its
  shift ends.
- An overloaded minute still counts as measured if all its seconds were heard. The seconds that were
  heard in an overloaded or unmeasured minute add to the dose.

### The limit and assumed levels
- There's no default limit, so reports are refused until one is chosen. A new limit or exchange rate
  applies to every day's report, past ones included, and so does a new `--zone`.
- An assumed level is read like a meter's level or the limit, by its value, so `85.50` is 85.5. It can
  be set before a limit is chosen. If the name and the level are both bad, the name is refused.
- A figure that rests on an assumed level has no mark but the `>=` of its unmeasured minutes, even if
  the shift is still to come. A quieter reading that comes later lowers it, and can end an `over`.

### Rotas and clocks
- A count in a pattern is digits and then `x`, and is shown without leading zeros. A count with nothing
  after it is an empty part. A pattern with several faults is refused for the first, and no pattern at
  all gets `ERR shift`.
- Each time in a shift is the next one that the clock shows, so `06:00 press 06:00` lasts 24 hours.
  A shift can't be longer than that by the clock.
- When the clocks change, a pattern still goes by calendar days, and a shift has the minutes that
  really passed. A skipped time means the moment of the jump.
- A shift that the clocks skip altogether has no minutes. In a week it counts as a shift, and marks the
  total `>=`.
- Time zones' rules are built in, so a change in the law needs a new build.

### Reports
- A job that's off on a day, or has no rota yet, is left out of REPORT, and JOB and WHATIF refuse it.
- A minute in which two of a week's shifts overlap counts in both.
- Areas with equal doses are listed in the rota's order. In a week that's the order first visited,
  going through one day's shift before the next, even if they overlap. Jobs with the same verdict
  and equal doses go in order of name.
- WHATIF and WEEK WHATIF give a figure for the change only if every shift is fully measured with no
  overload, and the clocks skip none altogether. It's the difference between the two doses as they're
  shown.
- A report uses the limit, the rotas and the assumed levels as they were when it began. In REPORT and
  WEEK REPORT, each job's row counts the readings that were saved by its turn, so one that arrives
  meanwhile may be in some rows and not in others.
- A week that runs past the year 9999 gets `ERR far` even if nobody works in it, and so does one with
  a shift that would end after that year.

### Capacity
- Hygienists' requests take turns, so one may wait for a row of each long report that's under way.
- Readings are kept for good, and an old one is accepted at any time.
- There may be 1,000 jobs with 4,000 rotas each. A connection is closed after 15 idle minutes.
