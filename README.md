# Factory noise dose collector
This server tells a factory's hygienist which jobs expose people to too much noise, and which areas that noise comes from. A meter in each area sends it sound levels by UDP. The hygienist connects by TCP, chooses a noise limit, and gives each job a rota, which says where it spends its shifts. The server then reports each job's dose for a day or a week, where 100% is all that the limit allows, and shows what a different rota would change.

## Try it
Build the server, and start it with one hygienist and two meters:

```sh
stet build
HYGIENISTS=ann:change-me-hygienist METERS=press:change-me-press-meter,packing:change-me-packing-meter \
  tmp/main --listen 127.0.0.1:9000 --meters 127.0.0.1:9001 --zone Europe/London --data data
```

In another terminal, have bash play two meters for a shift, and then the hygienist:

```bash
six_am=1704693600  # on 2024-01-08
for ((at = six_am; at < six_am + 8 * 3600; at += 60)); do
  echo "change-me-press-meter $at 60 91 ok" > /dev/udp/127.0.0.1/9001
  echo "change-me-packing-meter $at 60 79 ok" > /dev/udp/127.0.0.1/9001
  sleep 0.01
done

exec 3<> /dev/tcp/127.0.0.1/9000
cat >&3 << END
AUTH change-me-hygienist
LIMIT 85 3
ROTA setter 2024-01-08 06:00 press 10:00 packing 14:00
ROTA driver 2024-01-08 06:00 packing 13:00 yard 14:00
REPORT 2024-01-08
WHATIF setter 2024-01-08 06:00 press 07:00 packing 14:00
END
timeout 1 cat <&3
```

After an OK for each of the first four lines, that prints:

```
2024-01-08, limit 85.0 dB for 8 hours, exchange rate 3.0 dB, times in Europe/London
job     verdict  main_source   share     dose   8h_dB  measured  unmeasured  overloaded
setter  over     press         94.1%   212.5%    88.3       480           0           0
driver  unknown  packing      100.0%  >=21.9%  >=78.4       420          60           0
OK
2024-01-08, limit 85.0 dB for 8 hours, exchange rate 3.0 dB, times in Europe/London
rota 06:00 press 10:00 packing 14:00
verdict over
area     share    dose  8h_dB  measured  unmeasured  overloaded
press    94.1%  200.0%   88.0       240           0           0
packing   5.9%   12.5%   76.0       240           0           0
TOTAL           212.5%   88.3       480           0           0
proposed 06:00 press 07:00 packing 14:00
verdict within
area     share   dose  8h_dB  measured  unmeasured  overloaded
press    69.6%  50.0%   82.0        60           0           0
packing  30.4%  21.9%   78.4       420           0           0
TOTAL           71.9%   83.6       480           0           0
change -140.6% of a full dose
OK
```

`LIMIT 85 3` allows 85 dB for eight hours, with an exchange rate of 3 dB, which is the rise that halves the allowed time. The setter gets over twice the allowed dose, nearly all of it at the press, and would be within the limit with one hour there in place of four. The driver's verdict is unknown, because the yard has no meter.

## Running the server
| Setting | What it gives |
|-|-|
| `--listen HOST:PORT` | The address where hygienists connect, by TCP. |
| `--meters HOST:PORT` | The address where meters send readings, by UDP. |
| `--zone NAME` | The factory's time zone, in which the rotas' times are read. |
| `--data DIR` | The folder for the saved data, which is `data` if you leave this out. |
| `HYGIENISTS` | An environment variable with `name:token` for each hygienist, separated by commas. |
| `METERS` | An environment variable with `area:token` for each meter, separated by commas. |

Use random tokens of 16 to 400 bytes, with no spaces. A meter's token tells the server which area a reading is from. Nothing is encrypted, so keep both ports on a network that you trust.

The data folder holds the readings, the limit, the rotas and the assumed levels. The server creates it if it's missing, and only one server can use it at a time. To back it up, stop the server and copy the whole folder.

| Exit code | Meaning |
|-|-|
| 0 | The server was told to stop, and did. |
| 2 | A setting is missing or wrong. |
| 3 | Another server is using the data folder. |
| 4 | The saved data is damaged. |
| 1 | Something else failed, such as listening on a port that's in use. |

## Reading a report
The heading gives the limit, the exchange rate, and the zone in which the shifts were placed, as it was written after `--zone`.

A second at a level uses up `2 ^ ((level - limit) / exchange rate)` seconds of the eight hours that are allowed at the limit. `dose` is the total, rounded up, and `8h_dB` is the steady level that would give it in eight hours. `share` is an area's part of the dose.

Doses that the formula makes equal always tie. A dose over 100% is always `over`, by however little, and one of exactly 100% never is. But some doses can't be worked out exactly, so two unequal ones that differ by less than one part in a million may come in either order, and one that's under 100% by less than that may be called `over`.

The last three columns count minutes. A minute is measured only if readings cover all its 60 seconds. With any unmeasured or overloaded minute, a dose is marked `>=`, since it's only a lower bound, provided that no area was quieter than its assumed level.

| Verdict | Meaning |
|-|-|
| `over` | What was heard or assumed is more than 100%. |
| `within` | It's 100% or less, every minute was measured, and none was overloaded. |
| `unknown` | It's 100% or less, but some minute was unmeasured or overloaded, or the clocks skipped the whole shift. |

## Reading a week
A week is the seven days from any date, and every shift that begins in it counts whole. Its `dose` is the sum of its days' doses divided by five, so 40 hours at the limit is 100%, and `40h_dB` is the steady level that would give it in 40 hours. It's `over` above 100%. Otherwise it's `within` only if every shift has a minute and none has an unmeasured or overloaded one. A figure is marked `>=` if any day's figure in it is.

A week can be `within` though one of its days was `over`, so WEEK REPORT counts those days in `days_over`. `shifts` counts the job's shifts, and `worst_day` is the day with the largest dose, the earliest of equals, or `-` if nothing was heard or assumed.

## Assumed levels
Time in an area with no meter adds nothing to a dose, until you give the area an assumed level, as in `ASSUME yard 94`. Each second there that has no reading then counts at that level, on every date, and that covers a silent meter too. A second that has a reading keeps its own level, louder or quieter. While any area has one, every report lists them all under its heading, as in `assumed canteen 70.0 dB, yard 94.0 dB`.

An assumed level isn't a measurement, so its minutes are still `unmeasured`. It can make a job `over`, but never `within`, and a what-if that rests on it shows both doses but no figure for the change.

## Meters
A datagram is one reading, `TOKEN START SECONDS LEVEL STATUS`. START is in Unix seconds, SECONDS is 1 to 60, LEVEL is 0 to 200 dB with one decimal place at most, and STATUS is `ok` or `overload`. The level is taken as steady for those seconds, so where noise varies, send one each second.

The reply is `OK START SECONDS` once the reading is on disk. Send it again if there's no reply, or if that's `ERR down START SECONDS`. Readings may come late, twice or in any order. `ERR future START SECONDS` means that it ends over a minute ahead of the server's clock, and `ERR bad` that it's malformed. A wrong token gets no reply, and nor does a datagram of over 512 bytes.

A reply names only the seconds. So to send two readings for the same seconds, as a gateway for several meters does, use a separate socket for each.

## Commands
A request is one line. Its reply is any number of lines and then `OK`, or else `ERR name: explanation`. A wrong token or an unknown command closes the connection.

| Command | What it does |
|-|-|
| `AUTH token` | Signs in. It has to come first. |
| `LIMIT 85 3` | Sets the level that's allowed for eight hours (60 to 120 dB) and the exchange rate (2 to 10 dB). `LIMIT` alone shows them. |
| `ROTA job date pattern` | Sets the job's pattern, which begins on that date and repeats until its next rota. |
| `DROP job date` | Removes the rota that begins on that date. |
| `JOBS`, `ROTAS job` | List the jobs, or one job's rotas. |
| `ASSUME area level` | Sets the area's assumed level (0 to 200 dB), or with `none` removes it. Up to 100 areas may have one. `ASSUME` alone lists them. |
| `REPORT date` | Shows each job's verdict, dose and main source, with the most urgent first. |
| `JOB job date` | Shows one job's dose, area by area. |
| `WHATIF job date shift` | Compares the job's shift with a proposed one on that day's readings, and saves nothing. |
| `WEEK REPORT date` | Shows each job's week from that date, with the most urgent first. |
| `WEEK JOB job date` | Shows one job's week from that date, day by day and then area by area. |
| `WEEK WHATIF job date pattern` | Compares the job's week with that pattern, begun on that date, and saves nothing. |

A shift is local times and areas in turn, as in `22:00 press 02:00 packing 06:00`, and belongs to the date on which it begins. When the clocks go back, a time that they show twice means its first showing, even in mid-shift, but at the end of a shift it means the second.

A pattern is parts separated by the word `/`, as in `5x 06:00 press 14:00 / 2x off`. A part is a shift or `off`, for one day, or for several if it begins with a count. A pattern has 1 to 56 days, so a shift by itself applies every day.

A name is 1 to 32 of a-z, 0-9, `-` and `_`.

## Stopping
SIGTERM or Ctrl-C stops the server. It goes on answering the requests that have already arrived, and both of these times count once, from the signal:
- After 2.5 seconds, any of the six reports that's unfinished or still waiting gets `ERR stopping`, and none of its rows.
- After 3 seconds, any other request that hasn't begun gets `ERR stopping`, and changes nothing.

That answers up to 10,000 waiting requests in all, on up to 500 connections. Any connection that's left after 3.4 seconds is closed with no more replies. That can happen beyond those numbers, or if the client has stopped reading or the disk has stalled.

## Limits
- A split shift can't be entered. With `/` between its halves, it's taken as two days. With an unmetered area for the break, it's never `within`.
- Two shifts in 24 hours are judged apart, so each may be `within` though together they're over a day's dose. The week counts both.
- A false reading can't be struck out, and sending a quieter one doesn't replace it.
- A request's line has 4,096 bytes at most, so a detailed 56-day pattern may not fit in it.
- The server starts without a warning if a token can never work, such as one with a space in it, or if METERS is separated by `;` and not by commas. Those meters get no reply, and their minutes stay unmeasured.
- If saved readings are damaged, the reports that need them are refused. A data file that's cut short after a crash can lose confirmed readings, with only a line in the log. So the data needs a backup.

## What's proved
`stet prove` checks the rules below for every possible input. They all have the same bounds:
- They're about the figures that the server works out. Reading a request, and printing and sending its reply, are only tested.
- They take the store and the time zone library at their word, and don't promise that a request gets an answer.
- A dose here is the exact sum of what the server takes each second to add. For a level that isn't a whole number of exchange rates from the limit, that comes from a rounded table, whose values are only tested.

**The formula**
- Eight hours at the limit is exactly 100%. At every level, a rise by the exchange rate exactly doubles a second's dose. So nothing is rounded at a whole number of exchange rates from the limit, and twice as long at one rate less is the same dose. A louder second never adds less than a quieter one.
- Rounding never takes a day's or a week's dose that's over 100% down to 100.0%.

**Saving a reading**
- A reading changes only its own seconds in its own area, and each of them keeps the louder level. An overload marks just the minutes that the reading touches.
- It makes no difference if readings come twice or out of order.
- The server never lowers a saved level, drops a saved second or clears an overload. The store also checks that on every change.

**A shift's times**
- A shift goes through the rota's areas in order, with no gap or overlap.
- In the years 1 to 9997, each visit to an area begins and ends when the clocks show the rota's times. It lasts as long as the rota says, unless the clocks changed meanwhile. Times that the clocks skip are only tested.

**A day**
- Each minute of a shift is counted once, as measured or unmeasured, by the saved readings of the area where the job was then. The dose is the sum of its seconds' doses.
- A shift is `over` exactly when its dose is above 100%. Otherwise it's `within` if it has at least one minute, every second was heard and no minute was overloaded, and `unknown` if not.
- Each area where the job spent a minute is listed once, with its own dose and minutes, even if nothing was heard there. The areas' doses add up to the total, and go from largest to smallest.
- A job's row in REPORT has that verdict, dose and minutes. Unless the dose is zero it names a main source, and no other area has a larger dose.
- JOB shows the job's shift with that shift's figures, and WHATIF shows each of its shifts with its own. Which of the two WHATIF calls the rota, and which the proposal, is only tested.

**Zones**
- The first line of each of the six reports ends with the name of the zone in which its shifts were placed. That this is the name that was given after `--zone`, and the words before it, are only tested.

**Assumed levels**
- A second with a reading adds that reading's dose, whatever is assumed. A second with none adds the dose of its own area's assumed level, or nothing if the area has none.
- So an area's dose is never less than its readings alone give. It's more only if the area has an assumed level, and the job spent a second there with no reading.
- An assumed level never makes a minute measured, so it never makes a shift or a week `within`.

**Patterns and weeks**
- A pattern gives each of its days the right part, and starts again at its end. Finding which rota is in force on a date, and how many days into it that date is, is only tested.
- A job's week has just the shifts that JOB would find on its seven days, and a proposed week just those of its pattern. Each is counted once, with the figures that JOB would give it.
- A week's dose and minutes are the sums of its days'. It's `over` exactly when that dose is more than five days' allowance. Otherwise it's `within` exactly when every shift has at least one minute, and none has an unmeasured or overloaded one.
- Each area of the week is listed once, with the sums of its doses and minutes. The areas' doses add up to the total, and go from largest to smallest.
- A job's row in WEEK REPORT has that verdict, dose and minutes. `days_over` counts every shift whose dose is above 100%. `worst_day` is the day with the largest dose, the earliest of equals, unless every dose is zero.
- WEEK JOB shows the job's own days, and WEEK WHATIF shows those and then the proposal's.

**Reports on all jobs**
- REPORT and WEEK REPORT have a row for every job that was found to have a shift, or else are refused. Finding those jobs is only tested.
- All of a report's rows use the same limit, rotas and assumed levels. That a report begins with the latest of those, and the latest readings, is only tested.

**Access and changes**
- Commands are served only after a token was accepted. There's no other way to read the saved data for a reply, or to change the limit, a rota or an assumed level.
- A datagram gets a reply only if its token was accepted. A reading is saved only from a datagram, and under the area that its token names.
- A reading or a change is confirmed only after the store has said that its write was saved. That LIMIT's write holds the new limit is only tested.
- Only LIMIT, ROTA, DROP and ASSUME can change anything, so a report or a what-if never does.
- Setting or removing one rota, or one assumed level, does just that and leaves all the other saved data alone. That a command makes no other change besides is only tested.

## What's only tested
The rest is checked on examples and generated inputs, by `stet test --scripts`. The tests in src/ use a simulated network, disk and clock, and the scripts in test/ run the built server.

**The formula**
- A second's dose is compared with floating point at every level and exchange rate, for three limits. Exact arithmetic shows that no value in the rounded table is too small, which is what keeps a dose that's over from being missed.
- Doses that the formula makes equal always tie, and a dose of exactly 100% is never `over`, whichever levels make them up. src/dose.stet gives the reason, and tests try both under many limits and exchange rates.

**Requests and replies**
- Requests and readings are parsed correctly, and the server acts on the one that it parsed. It refuses a reading from the future.
- A refused or failed command gets `ERR` and not `OK`, and a stranger's datagram goes unanswered.
- A meter's token isn't taken for a hygienist's, or the other way round. Replies to meters and strangers don't depend on what's saved, and no token is logged or saved.
- ASSUME lists the assumed levels, and refuses one for a 101st area.

**Reports**
- The server finds the same jobs, and the same rota for a day, as a plain list does. It counts the days since that rota began, and uses the limit and the assumed levels that are chosen now.
- A time that the clocks skip means the moment of the jump. That's tried at every jump of every zone from 2000 to 2039.
- Days and weeks are laid out correctly. That covers shares, `8h_dB` and `40h_dB`, the `>=` marks, the order of jobs and of equal areas, and a what-if's figure for the change. test/weeks.py, test/zones_and_ties.py and test/edge_cases.py check worked examples.
- A report lists the assumed levels under its heading, and is as before once they're all removed. test/assumed.py checks worked examples.
- Reports on 1,000 jobs agree with a plain model. test/full_size.py compares a day, and test/week_model.py compares weeks of random patterns, with no assumed levels and with 100. slow/largest_week.sh, which you run by hand, gives every job the longest week.

**Failures and stopping**
- Confirmed readings survive crashes, power failures and a disk that fails to write. The limit, the rotas and the assumed levels survive a power failure.
- If saved readings can't be read, a report fails and a meter gets `ERR down`. A report is still finished if the server is only busy, or the store is rewriting its files.
- A shutdown answers every waiting request in time, and a report that it cuts short gets `ERR stopping` and none of its rows. test/shutdown.py checks that with 10,000 requests, on one connection and on 500.
