# Notes

## Open questions
None.

## Rules that must always hold
1. A viewer counts at most once in any second, however many devices or duplicate signals they have.
2. A session ends exactly when the silence exceeds the allowed gap.
3. A viewer counts in every second of their sessions, and in no other.
4. Input order and thread count never change a figure. That includes the order of the logs.
5. In every second, the regions add up to the whole audience.
6. A log that's cut short or malformed gets an error, and never a figure.
7. A newly saved log that's been damaged gets an error, and never a changed figure. Damage never
   makes it pass for an old log, which has no checksum.
8. An undamaged log is never called damaged, whatever the threads that wrote or read it.
9. `convert` saves every row exactly as written, or saves nothing.
10. A viewer counts once in a period's Reach if they watched enough of it, and otherwise not at all.
    The regions' Reach, Throughout and Watched add up to Everywhere's.
11. A period's Peak and Watched agree with `count`'s audience in those same seconds.
12. No figure of `ratings` depends on how a period is split into rows, the other periods, the order
    of rows or heartbeats, or the threads.
13. Every heartbeat of every log given is counted, or there are no figures.
14. Without `--also`, every answer and its speed are as they were before there was that option.
15. `--csv` never replaces a log.
16. CSV with a zero byte in it never gives a log or a figure.

## Other rules
- Silence is measured from one heartbeat's second to the next's. With a gap of 30, heartbeats at 0
  and 30 share a session, and those at 0 and 31 don't.
- A session counts only up to its last heartbeat. The silence that ends it isn't watching.
- A viewer counts in the region where they tuned in, until they stop watching on every device. So a
  device that moves from North to South without a break adds nothing to South. If they tune in from
  two regions in the same second, the one that's first in the log's list of regions gets them.
- With `--also`, a tie between regions, there or in `ratings`, goes to the first name in byte order,
  as it would if the logs were joined as CSV and converted. But if every log has the same list of
  regions, it goes to the first in that list. The order of the logs never decides it.
- One device's heartbeats never keep another's session alive.
- A viewer whose next session starts in the very next second hasn't stopped watching, and keeps their
  region.
- A duplicate is the same as another heartbeat in viewer, device, second and region. It's included in
  the number of heartbeats.
- Times are from the start of the event. A peak that's reached more than once is shown at its first.
- Time watched is shown in minutes and seconds, and is never rounded.
- A region's drop-offs don't overlap: the sharpest is taken first, and the earliest in a tie. Both ends
  of one are within the event, so the event's end isn't a drop-off. The fall after the last
  heartbeat can be one, if the event goes on.
- `convert` lists the regions in byte order of their names, and ends the event at its last heartbeat
  unless it has `--seconds`. Either way, it saves nothing if any row is bad or there are none.
- `convert` ignores other columns, even two with one name, though they too have to be valid CSV and
  UTF-8. It refuses a header that has viewer, device, region or second twice.
- A last line with no ending is reported as cut short whatever it holds, even if it's the header or
  is inside a quoted cell. But one of over 1 MiB is reported as too long, since it isn't read to its
  end.
- A zero byte is reported at the line where its row begins. A line that's cut short or over 1 MiB is
  reported as that, even if it has zeros.
- `convert` writes as it reads, so a disk that fills up may be reported before a bad row further on.
- A region's name can't be blank or have control characters.
- White space at either end of a name means any of Unicode's, such as a no-break space. Only a name's
  first and last characters are looked at, for that and for invisible ones.
- Regions called `=a` and `'=a` are both headed `'=a` in `--csv`.
- Damage that also makes a log malformed is reported as that: it isn't a log, it's cut short, it has
  extra bytes, its header is invalid, or a heartbeat is outside the event.
- A log has to be a regular file, and not a pipe. CSV can be either.
- A log or a CSV file is refused if its size or modification time changes while it's being read.
- `generate`, `convert` and `--csv` replace a file whole or not at all, and never their own input.
- A file begins as a log does if it has all eight bytes of a new or an old log's first line. `--csv`
  looks before it reads any input, and again as it begins to save. It exits 2 for a file of eight
  bytes or more that it may not read, since that could be a log.
- A run that's killed as it saves, even by Ctrl-C, leaves a hidden `.NAME.….saving~` file beside its
  output. The next save to that name removes it.
- `ratings` reads and checks the whole log before the schedule, since only a sound log can say when
  the event ends. So if both are bad, it's the log that's reported.
- In a schedule's H:MM:SS, the hours are one or more digits, and the minutes and seconds are two
  each, below 60. A time may begin with zeros, and can't have a sign, a fraction or spaces.
- A schedule's header that lacks `period`, `from` or `to`, or has one twice, is itself the first bad
  line. With too many rows, that's the 10,001st. The header and empty lines aren't rows.
- A row that ends after the event is refused for that, even if its `from` isn't before its `to`.
- Periods' names are compared byte for byte, so `Match` and `match` are two periods.
- The first line of `ratings` shows `--least` and `--gap` without commas, as `count` shows its
  options.
- In `ratings --csv`, the apostrophe goes before periods' names as well as regions'.
- With `--also`, a heartbeat has to be within its own log's seconds and regions. A region that a log
  lists is shown, and is one of the 256, even if it has no heartbeats.
- With `--also`, only one refusal is reported. Every log's header and size are checked, in the order
  given, before any heartbeats. "More than 256 regions" is only said of logs that are all sound.
- With `--also`, a message about a log begins with its name in quotes, and so does the refusal of a
  `--csv` that would replace it. An old log that's given twice gets two warnings.
- All the logs are open at once, so more than the system lets a program open exit with 2.
