# Exact Peak Audience

This command tells a streaming service exactly how many people watched a live event in each second.
It reads heartbeats, which are the signals that players send every so often, in any order. It reports
the peak audience, the time watched and the sharpest drop-offs, for the whole event and for each
region. A viewer never counts twice, however many devices or duplicate signals they have. A billion
heartbeats take a few seconds.

## A small example
These commands build the program, convert eight heartbeats from CSV to a log, and count them.

```sh
stet build
cat > tmp/small.csv <<END
viewer,device,region,second
2,0,South,40
1,0,North,0
1,1,North,50
2,0,South,10
1,0,North,30
2,0,South,71
1,1,North,20
2,0,South,40
END
tmp/main convert tmp/small.csv tmp/small.log
tmp/main count tmp/small.log --window 10
```

```
Peak audience  2 at 0:00:10
Watched        1 min 23 s
Viewers        2
Sessions       4 (allowed gap: 30 s)
Heartbeats     8 (duplicates: 1)

          ███████████████████████████████
          ███████████████████████████████
          ███████████████████████████████
          ███████████████████████████████
███████████████████████████████████████████████████                    █
███████████████████████████████████████████████████                    █
███████████████████████████████████████████████████                    █
███████████████████████████████████████████████████                    █
0:00:00                                                          0:01:11

Region      Peak       At     Watched
Everywhere     2  0:00:10  1 min 23 s
North          1  0:00:00  0 min 51 s
South          1  0:00:10  0 min 32 s

Drop-offs over 10 s     From       To  Before  After  Lost
Everywhere           0:00:31  0:00:41       2      1     1
                     0:00:41  0:00:51       1      0     1
North                0:00:41  0:00:51       1      0     1
South                0:00:31  0:00:41       1      0     1
```

Viewer 1 watches from second 0 to second 50 on two devices, and counts once while both are playing.
Viewer 2 watches from 10 to 40, and sends one heartbeat twice. They're then silent for 31 seconds,
which is more than the allowed gap, so their heartbeat at 71 starts a new session.

## How it counts
- A **session** is a run of one device's heartbeats, each at most the allowed **gap** after the one
  before. It covers the seconds from its first heartbeat to its last, including both, and none of
  the silence that ends it. One device's heartbeats never keep another's session alive.
- A viewer is **watching** in any second that one of their sessions covers. They count in the region
  where they tuned in, until they stop watching.
- A second's **audience** is the number of viewers who are watching in it.
- A **drop-off** is the net fall in the audience from one second to the second a **window** later.

NOTES.md has the finer rules.

## The commands
Every command uses all the cores, unless `--threads` gives a lower number.

### `count` reports the audience
`--gap` sets the allowed gap, which is 30 seconds by default. `--window` sets the window, which is 60
seconds by default. `--drops` says how many drop-offs to list for each region, which is 3 by default.
`--csv FILE` also saves the audience of every second in every region.

### `sessions` shows how one viewer was counted
It takes the viewer's number, and `--gap` as `count` does.

```sh
tmp/main sessions tmp/small.log 1
```

```
Session on  Region    First     Last  Heartbeats
device 0    North   0:00:00  0:00:30           2
device 1    North   0:00:20  0:00:50           2

Counted in    First     Last     Watched
North       0:00:00  0:00:50  0 min 51 s
```

### `ratings` rates parts of the event
It gives the figures of each **period** in a schedule, such as the match or an ad campaign.

```sh
printf 'period,from,to\nMatch,0,20\nMatch,0:00:30,0:00:50\n' > tmp/schedule.csv
tmp/main ratings tmp/small.log tmp/schedule.csv
```

```
Reach needs 1 s (allowed gap: 30 s)

Match (0 min 40 s)
Region      Reach  Throughout  Average  Peak       At     Watched
Everywhere      2           1     1.53     2  0:00:10  1 min 01 s
North           1           1     1.00     1  0:00:00  0 min 40 s
South           1           0     0.53     1  0:00:10  0 min 21 s
```

- **Reach** is the number of viewers who watched at least `--least` of the period's seconds (1 by
  default), or all of them if it's shorter. **Throughout** is the number who watched all of them. For
  these two, a viewer belongs to the region where they counted for most of those seconds.
- **Average** is the time watched divided by the period's length, with an exact half of a hundredth
  rounded up.
- **Peak**, **At** and **Watched** are as in `count`, over just the period's seconds.

A schedule has 1 to 10,000 rows, and its times are whole seconds or H:MM:SS. A row includes `from`
and excludes `to`, which can't be after the event's end. Rows with the same name make one period, in
which each second counts once, and different periods may overlap.

Sessions come from the whole log, with `--gap` as in `count`. `--csv FILE` saves the report's rows
with plain numbers.

### `convert` makes a log from CSV
The CSV needs the columns `viewer`, `device`, `region` and `second`, in any order. A log can hold
viewers numbered below 2^32, 64 devices for each, 256 regions and 262,144 seconds (72 hours). It
takes 8 bytes for each heartbeat, and src/log_format.stet gives its format.

The event ends at its last heartbeat, unless `convert --seconds N` gives its length, from 1 to
262,144. Then a row whose second is N or more is a bad line. The seconds after the last heartbeat
have no audience, and are part of the event in the chart, the drop-offs, `--csv` and `ratings`.

### `generate` makes up a championship final
It saves ten million heartbeats, or as many as `--heartbeats` says. A billion make an 8 GB file.
`--order 2` shuffles the same heartbeats another way, and `--seed 2` makes up different ones.

```sh
tmp/main generate tmp/final.log
tmp/main count tmp/final.log
```

### `--also` counts several logs together
`count`, `ratings` and `sessions` take `--also LOG`, once for each other collector or late batch.

```sh
printf 'viewer,device,region,second\n1,0,North,60\n3,0,East,45\n' > tmp/late.csv
tmp/main convert tmp/late.csv tmp/late.log
tmp/main count tmp/small.log --also tmp/late.log
```

- A viewer's number, a device's number and a second mean the same in each log, so a session can run
  through several, and a heartbeat that's in two is a duplicate. The event is as long as the
  longest.
- Regions with exactly the same name are one, and there can be 256 in all. The first log's are
  listed first, and then each new name as it's met, so here it's North, South, East.
- The order of the logs changes only that list, and never a figure.
- Each log is checked as it would be alone. If one is refused, the error names it, and no figures
  are printed or saved. `--csv` never replaces any of them.

## What it refuses
The exit code is 1 for a damaged log, a malformed log, CSV or schedule, or logs with too many
regions between them. It's 2 for a bad option, or a file that can't be read or written.

**A log has to match its checksum.** Every log that `generate` or `convert` saves ends with a
checksum of its header and heartbeats, which guards against accidents and not forgery. If it doesn't
match, no figures are printed or saved.

**CSV has to look whole,** whether it holds heartbeats or a schedule, and comes from a file or a pipe.
- The last line has to end in LF or CRLF, since otherwise the file may be cut short.
- No header or row can have a zero byte, even in quotes or in an ignored column, since a zeroed block
  can hide rows.
- A row can take up to 1 MiB (1,048,576 bytes), counting its line ending and any ignored columns, so
  that a line or a quote that never ends can't fill the memory.

**Names in CSV have to be clear.** A region's or a period's name can't be blank or have control
characters. It can't begin or end with white space or the invisible U+200B, U+2060 or U+FEFF. The
joiners U+200C and U+200D are allowed, and so is a byte-order mark at the start of a file. A region
can't be called `everywhere` or `second` in any mix of ASCII capitals. A saved log still opens if a
region has one of those two names, or has white space or an invisible character at an end.

**`--csv` never replaces a log.** If the file begins as a log does, old or new, sound or damaged,
even through a link, the command exits with 2 and prints no figures. `generate` and `convert` do
replace a log. In what `--csv` saves, a region's or a period's name that begins with `=`, `+`, `-` or
`@` gets an apostrophe before it, so that no spreadsheet runs it.

## Limits to know about
- **CSV or a schedule that's cut exactly between rows isn't noticed.** It gives the figures of the
  rows that are left.
- **A damaged old log can give figures.** A log from before there were checksums is still counted,
  with a warning on standard error that it has none. Damage that leaves its heartbeats valid, as a
  stretch of zeros does, gets only that same warning.
- **Names that look alike can be different names,** such as `North` with a Latin or a Cyrillic `o`.
- **With `--also`, a tie may not go to the first region shown.** In `count` and `ratings`, a tie
  between regions goes to the first in the log's list. But if the logs' lists differ, it goes to the
  first name in byte order, as it would if their rows had been converted together.
- **Some schedules and logs are still slow to rate.** Thousands of overlapping periods can take
  minutes if there are far more viewers than in the made-up final, or they keep changing region. The
  times are under "Speed".

## What's proved
The proofs cover the counting, on the code that really runs, against the definitions in
src/rules.stet. **They start at the heartbeats that have been read, and stop at the numbers that the
report is given.** Reading files and showing the numbers are only tested, apart from the few points
listed here. The proofs rule out a wrong number, and not a crash. They also rely on the threads
sharing out the work rightly, which is checked on every run. `stet prove` runs the proofs.

These are proved of `count`, from `Shards.add` to `sweep.measure`:

- A viewer counts once in every second of their sessions, and in no other, however many devices or
  duplicates they have.
- A session ends exactly when the silence exceeds the gap, even if its device changes region.
- A viewer counts in the region where they tuned in, and in every second the regions add up to the
  whole audience.
- The numbers of viewers, sessions, heartbeats and duplicates are exact.
- No heartbeat is lost or changed while it's held in memory.
- The order of the heartbeats, and which thread has which, never change a figure.

These are proved of the figures that come from each second's audience:

- The peak is the highest, at the first second that reached it.
- The time watched is the sum of each viewer's own time, with nothing rounded.
- The drop-offs really happened, don't overlap, and come sharpest first and earliest in a tie. One
  is only left out if it overlaps one that ranks above it, or if the list is full of those that do.

These are proved of `ratings`, given each period's rows, from `Period.new` to `ratings.measure`:

- A period has just the seconds of its rows, each once, however they're split or ordered.
- A viewer counts once in Reach if they watched enough of those seconds, and in Throughout if they
  missed none, and otherwise not at all. That's in the region where they counted for the most.
- Peak, At and Watched are those of `count`'s audience in the same seconds, and Average is the
  nearest hundredth, with a half rounded up.
- The regions' Reach, Throughout and Watched add up to Everywhere's.
- No figure depends on the other periods, the order of the heartbeats or the threads.

These are proved of `--also`, given what each log's header says:

- The event is as long as the longest log, and has just the logs' regions, each listed once. The
  logs have too many regions exactly when there are more than 256 names.
- Matching up the logs' regions keeps each heartbeat's viewer, device, second and region's name.
- The order of the logs doesn't change the event's length, or which region wins a tie.

That every heartbeat of every log is counted is only tested.

For `sessions`, it's proved that the sessions, and the stretches that they merge into, cover just the
seconds in which the viewer was watching. Finding that viewer's heartbeats, putting them in order,
and counting those in each session are only tested.

These are proved of reading and converting:

- A log is refused if its size isn't what its header says.
- A heartbeat that's outside the event's seconds or regions is never counted.
- A log's 8 bytes hold a heartbeat with nothing lost, within the limits given for `convert`.
- `convert`'s fast reader, for rows of the usual shape, splits them at just their commas and line
  endings, and reads each number and region exactly as written. **That the saved log matches the
  CSV is only tested.** That includes taking each line as one row, using the header's columns,
  reading unusual rows, and keeping each heartbeat's region when the regions are put in order.

## What's checked on every run
- The viewers are divided into shards, each of which has to be counted exactly once. The threads have
  to agree on the event and on how heartbeats are kept. The proofs don't follow how threads take
  turns, so `count` and `ratings` check this, and would crash before they gave a figure.
- A log's header and size are checked, and so are each heartbeat's second and region.
- A log is compared with its checksum, a CRC-64, unless it's an old one that has none.
- A log or a CSV file has to keep its size and modification time while it's read.

## What's only tested
A module's tests are beside it, in a .tests file. Those in src/end_to_end/ run whole commands on a
simulated machine, and the scripts in test/ run the built program. `stet test --scripts` runs them
all. They test these things, which aren't proved:

- The reader gets a log's header right, and hands over each of its heartbeats exactly once, on any
  number of threads (src/log_loader.tests, src/turns.tests).
- With `--also`, it does so for every log, each renumbered by its own header. One bad log stops all
  the figures and is named in the error, and the regions are listed in the right order
  (src/log_loader.tests, src/joint.tests, src/end_to_end/several_logs.tests).
- A new log is refused if it's damaged and not if it's whole, however it was saved and on any number
  of threads (src/end_to_end/checksums.tests, src/log_loader.tests, test/damaged.sh).
- A valid log is counted and rated without a crash.
- The options and periods reach the count. The reports, the chart, the CSV and the `sessions` command
  show the right numbers in the right places (src/end_to_end/, src/report.tests).
- A schedule's times are read rightly, its rows go to the right periods, and a bad one is refused
  (src/schedule.tests).
- `convert` gives the same heartbeats and errors as a plain version does (src/plain_csv.tests). That
  includes refusing a last line that's cut off or a confusing name, and putting the regions in order,
  so that the order of the rows doesn't settle a tie.
- CSV with a zero byte never gives a log or a figure (src/csv_log.tests, src/schedule.tests).
- `convert --seconds` sets the event's length, and refuses any later row (src/csv_log.tests).
- `--csv` never replaces an input or a log (src/end_to_end/overwriting.tests, test/run.sh).
- `generate`, `convert` and `--csv` replace a file whole or not at all (src/end_to_end/).
- The made-up final has the heartbeats that were asked for, and logs are written as the format says
  (src/championship.tests, src/log_writer.tests).

Two scripts try the built program from the log to the report. test/recount.stet compares `count`
and `ratings` with a plain count that shares none of their code, on 10 million heartbeats of the
final and on three unruly logs of 2 to 3 million, each whole and dealt into three.
test/same_figures.sh compares `count` across orders and thread counts on 20 million.
`slow/billion.sh tmp/main` runs both on a billion. test/ratings_speed.sh checks that `ratings` takes
at most 15 times as long as `count --gap 0`, on 20 million and with 26 of the largest schedules.

## Speed
These are median times on four 2.7 GHz cores, with the input cached. They include the checksum,
which adds about 0.1 s to reading a billion heartbeats on four threads.

| Job | Time | Memory |
|-|-|-|
| `count` a billion heartbeats of the made-up final, with `--csv` | 2.5 s | 3.6 GB |
| The same on one thread | 9.7 s | 3.6 GB |
| The same with viewers' numbers spread over all 32 bits | 3.7 s | 8.1 GB |
| The same spread over 72 hours | 6.2 s | 4.2 GB |
| A billion heartbeats from a billion viewers | 15 s | 8.1 GB |
| `convert` 100 million rows (2.3 GB), of which the disk needs 0.55 s | 0.8 s | 36 MB |

With `--also`, the final in four logs that number their regions differently takes the same memory as
in one, and up to 0.2 s more. With a seventh region it takes 4.1 GB, whether that comes in a late
batch or in the one log.

The times for `ratings` are medians of five runs on the billion-heartbeat final, on four shared
cores, where the best runs took about half as long. None took over 3.6 GB, and `--least` doesn't
change the work.

| Schedule | Default gap | `--gap 10` | `--gap 0` |
|-|-|-|-|
| None, with `count` in the same runs | 2.9 s | 4.7 s | 4.4 s |
| The match, every minute and 100 spots | 2.5 s | 4.3 s | 7.7 s |
| 500 campaigns of twenty 30-second spots, 540 s apart | 3.2 s | 5.5 s | 8.8 s |
| The same with the spots at random times | 3.6 s | 6.8 s | 9.8 s |
| 10,000 periods of a minute, one starting each second | 4.5 s | 9.1 s | 12.6 s |
| 10,000 periods that each cover nearly all of the final | 6.3 s | 8.4 s | 10.2 s |
| 10,000 periods between random times | 6.2 s | 9.6 s | 13.5 s |

**The slowest kind of schedule is the last:** thousands of separate periods that overlap, in no order
of time. Its cost goes by the viewers times the rows, so it can still take minutes on a log that's
unlike the final. In one run each with `--gap 0`, it took 13 s for ten million viewers of one
heartbeat, 15 s for 200,000 who each hop 500 times among 6 regions, and 10 s for just 4,000 who hop
among 256.

## How the code works
src/main.stet has the steps of each command, and is the place to start reading.

**`count`** holds every heartbeat in memory. Threads read the log in blocks and deal it into 2,048
shards by viewer (src/shards.stet). A sample of the log chooses how few bits a heartbeat can be kept
in, which is 28 for the final, and one that doesn't fit keeps all 64 (src/compact.stet). Each thread
then takes a shard at a time (src/sweep.stet), and marks each device's heartbeats in a bitmap of the
event's seconds (src/timelines.stet), where its sessions are runs of bits (src/bit_runs.stet). A
shard that's too sparse for bitmaps is sorted instead, which takes 8 more bytes for each of its
heartbeats. The thread merges each viewer's sessions (src/sessions.stet), and records starts and
stops in its own difference arrays (src/tally.stet), which take 8 bytes for each second of each
region. A parallel prefix sum turns those into audiences.

**`--also`** puts all the logs' blocks in one queue, and deals them into the same shards
(src/log_loader.stet), with one numbering of the regions (src/joint.stet).

**`ratings`** makes the same sweep. A period's Reach and Throughout start from the audience of its
first second, and are corrected for just the viewers who start or stop between its first second and
its last (src/reach.stet). Where a viewer would need many corrections, a meter reads their time so
far at the two ends of every row instead, for 16 viewers at once (src/meter.stet, src/metered.stet).
A viewer with several regions takes a whole turn of the meter alone, and one with more than 16 can't
use it. src/ways.stet chooses for each viewer. A thread takes 16 bytes for each period in each
region, and some tens of MB at most for the viewers who await their turn. The other figures come from
each second's audience (src/series.stet).

**`convert`** reads chunks of a file on all cores (src/csv_log.stet), with vector code for rows of
the usual shape (src/quick_rows.stet), and writes the log as it goes. Rows with quotes, other than
around the region, take about eight times as long. A pipe is read on one thread, and so is most of a
file that has line breaks in its cells. If the log's path is a symbolic link, the log is held in
memory until the end.
