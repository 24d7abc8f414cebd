# Reviews

## 2027-01-07: second review, where the first didn't look (3ebcf71)
One small and rare bug, in shutting down. I found no wrong figure and no lost data. The code hasn't changed since the review below, so its three bugs are still open.

### Bug
**1. With two reports waiting on a connection, a shutdown can leave one unanswered.** Set `LIMIT 85 3`, give 1,000 jobs the rota `2024-01-08 06:00 press 06:00`, and have press read every minute of 8 to 15 January. On each of 40 connections send these two lines together, and send SIGTERM 0.3 s later.
```
WEEK REPORT 2024-01-08
WEEK REPORT 2024-01-09
```
- Right: each gets `ERR stopping`. NOTES.md gives reports two and a half seconds, and promises that reply to one that's cut short. With one report on each connection, that happened every time.
- Seen: once in 28 runs, one connection was reset with no reply to either report. With 80 connections and twelve-hour shifts, 15 got no reply to their second report, in one run of two.
- With a single connection I saw no reply lost in over 70 runs. But in each that I timed, both came after 3.4 s and not 2.5 s, and the log said that the time for shutting down had run out.

### For the owner to decide
- **A restart with another `--zone` changes past verdicts without a word.** NOTES.md allows that, but neither a report nor the log names the zone. On 2024-07-08 press read 97 dB from 06:00 to 07:00 British time, and 80 dB otherwise. `06:00 press 14:00` was `over` at 227.6% under `Europe/London`, and `within` at 31.5% after a restart with `GMT`. Should a report show its zone, or the server notice a change?
- **A split shift can't be entered, and both natural tries get OK.** With press at 87 dB under `LIMIT 85 3`, eight hours there are 158.8%. `06:00 press 10:00 / 16:00 press 20:00` is taken as two days, so REPORT says `within` at 79.4%. `06:00 press 10:00 off 16:00 press 20:00` makes `off` an area with 360 unmeasured minutes, so such a job can never be `within`.
- **Two shifts in 24 hours are judged apart.** At 84 dB, `22:00 packing 06:00 / 14:00 packing 22:00 / 5x off` is `within` at 79.4% on both days, though that's 158.8% in 24 hours. The week does count both.
- **A meter that's set up wrongly leaves no trace in the log.** The server starts with `METERS=press:TOKEN;packing:TOKEN`, which it takes as one long token, or with a space in a token. Those meters then get no reply, and their minutes stay unmeasured.
- **One damaged byte in the readings refuses all of REPORT for a day that needs them,** with `ERR down: the store failed, and a change may or may not be saved`. The server starts as usual. Once the damage is found, the log names the file, warns that writes will stop too, and says to copy it from a backup. README.md says nothing of backups.
- **A detailed 56-day pattern doesn't fit in a line.** With six areas a day, it passes 4,096 bytes, gets `ERR line` and closes the connection.

### Tried, with nothing found
- Upgrading a data folder from the builds of the first ticket and of the weekly one, and going back, after clean stops and kills. Replies were the same. An old build refused a folder with a pattern or an assumed level, and lost nothing.
- A year of minutes for six areas, 3.2 million readings, with 5,596 JOB, WHATIF, WEEK JOB and WEEK WHATIF requests meanwhile. No reply changed or took over 0.21 s, the server used about 130 MB, and it restarted in 0.2 s.
- That store's files swapped while it was stopped, and cut or overwritten while in use. Each gave the same replies or a refusal. Writes that failed for five seconds got `ERR down`, and it recovered by itself.
- 25 plain copies of a busy server's folder, with the files in random order. Two were refused, and the rest had every whole week that was confirmed before the copy began.
- 9,115 shifts around each kind of clock change from 2011 to 2025, in 102 zones, against Python's zoneinfo.
- 1,000 requests sent at once, eight WEEK REPORTs at once, and 300 hygienists at once. No meter waited over 0.3 s. With 5,000 strangers stalled in their first line, a hygienist took 29 s to sign in, which is the listener's way of holding off callers.
- Connections closed or half closed before their replies, meters that left before theirs, empty and huge datagrams, CRLF, IPv6, odd tokens, 3,000 meters, a second server on the meters' port, 15 idle minutes, and README.md's example as written.

## 2027-01-07: after assumed levels (6c8ce92)
Three small bugs, all seen on the built server. None loses data or calls a loud job `within`.

### Bugs, worst first
**1. Equal doses aren't always treated as equal, so a report names the wrong main source or worst day.**
```
LIMIT 85 3
ASSUME yard 83
ASSUME canteen 80
ROTA a 2024-01-08 06:00 yard 08:00 canteen 12:00
ROTA b 2024-01-08 06:00 yard 10:00 / 06:00 canteen 14:00 / 5x off
JOB a 2024-01-08
WEEK REPORT 2024-01-08
```
- Right: 3 dB less for twice as long is the same dose. NOTES.md lists equal areas in the rota's order, so the yard comes first and is both jobs' main source. README.md makes `worst_day` the earliest of equals, so b's is 2024-01-08.
- Seen: JOB lists the canteen first, with both areas at 15.8%. WEEK REPORT names the canteen for both jobs, and b's `worst_day` is 2024-01-09. Meters' readings of 83 and 80 dB do the same. With 92 and 89 dB, JOB's order is right.

**2. A dose of exactly 100% can be called `over`.** Under `LIMIT 85 3`, press reads 85 dB, packing 82 dB and office 55 dB, for every second of 2024-03-08.
```
ROTA e 2024-03-08 00:00 press 07:59 packing 08:00 office 16:32
JOB e 2024-03-08
```
- Right: `within`, at 100.0%. By README.md's formula that's 479 + 1/2 + 512/1024 = 480 minutes at the limit.
- Seen: `over`, at 100.1%. It errs on the safe side, and needs an unusual shift.

**3. Far below the limit, the quieter area is named as the main source, and `8h_dB` is too high.** Press reads 60 dB and packing 40 dB, for every second of the shift.
```
LIMIT 120 2
ROTA q 2024-02-08 06:00 press 07:00 packing 14:00
JOB q 2024-02-08
```
- Right: press comes first with a share of 99.3%, and the total is 54.0 dB, by the formula and rule 4 in NOTES.md. `LIMIT 100 2` shows just that.
- Seen: packing comes first with 87.5%, and the total is 60.2 dB, which is louder than any reading. The verdict is right. That limit is allowed, but unlikely.

### For the owner to decide
- **`>=` isn't a lower bound when a level is assumed** (open question 2 in NOTES.md). With `ASSUME press 86`, eight silent hours are `over` at `>=126.0%`. When the meter's backlog arrives at 80 dB, they're `within` at 31.5%.
- **Days still to come count as over.** With that level, a week next month is already `over`, with `days_over` 7. Nothing tells those days from ones that were worked with a silent meter. Should they be marked?
- **Half an hour in an area with no meter keeps a job `unknown` for good** (open question 1), even with `ASSUME yard 60`. The what-if then gives no figure for the change.
- **A log that's cut short after a crash is taken as whole.** I confirmed a shift at 80 dB and then at 95 dB, killed the server, and cut data/state.1 by hand to about half. It started, logged that it had removed 23 bytes, and called the job `within` at 58.0%, where it had been `over` at 1008.0%. After a clean stop, it refuses a cut log. This is the store's way of recovering, but a bad copy of a running server's folder could look the same.
- **These are settled already,** and behave as NOTES.md says. A move at 01:30 on the night when the clocks go back was `within` at 77.2%, though by the second 01:30 it would be `over`. A fast meter made a job `within` 47 s before its shift ended. One false second of 200 dB leaves that day `over` for good.

### Tried, with nothing found
- 5,808 rows of REPORT and WEEK REPORT against a separate second-by-second model. It had random patterns, overlapping and repeated readings, gaps, overloads and assumed levels, in seven zones, most of them across a change of the clocks.
- Odd times, dates, counts and levels, the years 0 and 9999, lines and datagrams at their size limits, a command cut off before its newline, strangers and swapped tokens.
- Two million shuffled readings from four meters at once, with reports running and 17 kills. Every confirmed minute was there afterwards.
- Each data file cut, removed or altered after a clean stop, the folder removed while in use or reached through a link, and a second server on it. Each gave the same replies or a refusal.
- 1,000 jobs with 4,000 rotas each, a 16 MB reply to ROTAS, and 100 assumed levels. WEEK REPORT for 999 twelve-hour jobs took 10 s. Meanwhile all of 200 readings a second were confirmed, and half of 2,000 a second, so the rest would need sending again.
