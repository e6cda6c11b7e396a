# Notes

## Rules that must always hold
1. A viewer counts exactly once in every second of their sessions, and in no other second, however
   many devices or duplicate signals they have.
2. A session ends exactly when the silence exceeds the allowed gap.
3. No figure depends on the threads, or on the order of the heartbeats, the logs or a schedule's rows.
   Nor does a period's figure depend on how it's split into rows, or on the other periods.
4. The regions add up to the whole, in every second's audience and in every period's Reach, Throughout
   and Watched.
5. A viewer counts once in a period's Reach if they watched enough of it, and otherwise not at all.
6. A period's Peak and Watched agree with `count`'s audience in those same seconds.
7. Every heartbeat of every log given is counted, or there are no figures.
8. A log that's cut short or malformed, or a new one that's been damaged, gets an error and never a
   figure. Damage never makes a new log pass for an old one, which has no checksum. An undamaged log
   is never called damaged, whatever the threads that wrote or read it.
9. `convert` saves every row exactly as written, or saves nothing.
10. CSV with a zero byte in it never gives a log or a figure.
11. `--csv` never replaces a log.

## Other rules

### Counting
- Silence is measured from one heartbeat's second to the next's. With a gap of 30, heartbeats at 0
  and 30 share a session, and those at 0 and 31 don't.
- A viewer keeps their region until they stop watching on every device, so a device that moves from
  North to South without a break adds nothing to South. A viewer whose next session starts in the
  very next second hasn't stopped.
- A viewer who tunes in from two regions in the same second makes a tie between those regions.
- A duplicate is the same as another heartbeat in viewer, device, second and region. It's included in
  the number of heartbeats.
- Both ends of a drop-off are within the event, so the event's end isn't one. The fall after the last
  heartbeat can be one, if the event goes on.
- Times are from the start of the event.

### Logs
- A log has to be a regular file, and not a pipe. CSV can be either.
- Damage that also makes a log malformed is reported as that: it isn't a log, it's cut short, it has
  extra bytes, its header is invalid, or a heartbeat is outside the event.

### Several logs, with `--also`
- A heartbeat has to be within its own log's seconds and regions. A region that a log lists is shown,
  and is one of the 256, even if it has no heartbeats.
- Only one refusal is reported. Every log's header and size are checked, in the order given, before
  any heartbeats. "More than 256 regions" is only said of logs that are all sound.
- A message about a log begins with its name in quotes, and so does the refusal of a `--csv` that
  would replace it. An old log that's given twice gets two warnings.
- All the logs are open at once, so more than the system lets a program open exit with 2.

### CSV, for `convert` or as a schedule
- Other columns are ignored, even two with one name, though they too have to be valid CSV and UTF-8.
- A header that lacks a column that's needed, or has one twice, is refused. In a schedule that's
  reported at the header's own line. `convert` reports it at the first row's.
- A last line with no ending is reported as cut short whatever it holds, even if it's the header or
  is inside a quoted cell. But one of over 1 MiB is reported as too long, since it isn't read to its
  end.
- A zero byte is reported at the line where its row begins. A line that's cut short or over 1 MiB is
  reported as that, even if it has zeros.
- White space at either end of a name means any of Unicode's, such as a no-break space. Only a name's
  first and last characters are looked at, for that and for invisible ones.

### `convert`
- It lists the regions in byte order of their names.
- It saves nothing if any row is bad or there are none, even with `--seconds`.
- It writes as it reads, so a disk that fills up may be reported before a bad row further on.

### `ratings`
- It reads and checks the whole log before the schedule, since only a sound log can say when the
  event ends. So if both are bad, it's the log that's reported.
- In a schedule's H:MM:SS, the hours are one or more digits, and the minutes and seconds are two
  each, below 60. A time may begin with zeros, and can't have a sign, a fraction or spaces.
- With too many rows, the first bad line is the 10,001st row's. The header and empty lines aren't rows.
- A row that ends after the event is refused for that, even if its `from` isn't before its `to`.
- Periods' names are compared byte for byte, so `Match` and `match` are two periods.
- The report's first line shows `--least` and `--gap` without commas, as `count` shows its options.

### Saving
- `generate`, `convert` and `--csv` replace a file whole or not at all, and never their own input.
- A run that's killed as it saves, even by Ctrl-C, leaves a hidden `.NAME.….saving~` file beside its
  output. The next save to that name removes it.
- A file begins as a log does if it has all eight bytes of a new or an old log's first line. `--csv`
  looks before it reads any input, and again as it begins to save. It exits 2 for a file of eight
  bytes or more that it may not read, since that could be a log.
- Regions called `=a` and `'=a` are both headed `'=a` in `--csv`.
