# Exact Peak Audience

Turns a live event's shuffled player heartbeats into viewing sessions and the exact audience in
every second, with peaks, minutes watched and the sharpest drop-offs by region.

    stet build
    tmp/main generate tmp/final.log --heartbeats 1000000000   # makes up a final, in an 8 GB file
    tmp/main count tmp/final.log --csv tmp/seconds.csv        # the report, and every second as CSV
    tmp/main sessions tmp/final.log 7                         # how viewer 7 was counted

Leave out `--heartbeats` for a quick try with ten million. The report begins:

```
Peak audience  1,459,289 at 2:21:50
Watched        159,074,859 min 45 s
Viewers        1,798,883
Sessions       2,965,879 (allowed gap: 30 s)
Heartbeats     1,000,000,000 (duplicates: 15,689,516)

                                      ▁▁▂▂▃▃▃▄▄▄▂▄▅▆▇▇███▂
            ▁▄▃▃▃▃▃▃▃▃▃▄▄▄▄▅▅▅▆     ▄█████████████████████
            ███████████████████▇   ▃██████████████████████
           ▅████████████████████▇▇█████████████████████████
          ▄█████████████████████████████████████████████████▄▂▂▁▁
        ▁▆███████████████████████████████████████████████████████▆
      ▃▅██████████████████████████████████████████████████████████▄
▂▃▄▅▇██████████████████████████████████████████████████████████████▇▄▂▁▁
0:00:00                                                          2:59:59

Region              Peak       At               Watched
Everywhere     1,459,289  2:21:50  159,074,859 min 45 s
Africa           175,748  2:21:50   19,290,078 min 01 s
Asia             291,722  2:21:50   30,671,177 min 43 s
```

`count` takes `--gap` (30 s by default), `--window` (60 s) and `--drops` (3 for each region), and
every command takes `--threads`. `generate --order 2` shuffles the same heartbeats another way, and
`--seed 2` makes up different ones. To count your own, convert them from CSV:

    printf 'viewer,device,region,second\n1,0,North,0\n1,0,North,30\n1,1,South,20\n' > tmp/own.csv
    tmp/main convert tmp/own.csv tmp/own.log
    tmp/main count tmp/own.log

The event ends at its last heartbeat, unless `convert --seconds N` gives its length, from 1 to
262,144. Then a row whose second is N or more is a bad line. The seconds after the last heartbeat
have no audience, and are part of the event in the chart, the drop-offs, `--csv` and `ratings`.

The last line has to end in LF or CRLF, in a file or a pipe, or `convert` says that the file may be
cut short and saves nothing. A cut exactly between rows can't be noticed. A header or row with a
zero byte is a bad line, even if that's quoted or in an ignored column, since a zeroed block can
hide rows.

`convert` refuses a region whose name begins or ends with white space or the invisible U+200B,
U+2060 or U+FEFF, or is `everywhere` or `second` in any mix of ASCII capitals, though a saved log
with such names still opens. The joiners U+200C and U+200D are allowed, and so is a byte-order mark
at the start of a file. **Other names that look alike are still different names,** such as `North`
with a Latin or a Cyrillic `o`. In the header of `--csv`, a name that begins with `=`, `+`, `-` or
`@` gets an apostrophe before it, so that no spreadsheet runs it.

A row of CSV can take up to 1 MiB (1,048,576 bytes), counting its line ending and any ignored
columns. `convert` refuses a longer one, so that a line or a quote that never ends can't fill the
memory.

Every log that `generate` or `convert` saves ends with a checksum of its header and heartbeats,
which guards against accidents and not forgery. `count`, `ratings` and `sessions` refuse a log that
doesn't match it, and print and save no figures. A log from before there were checksums still gives
its figures, with a line on standard error that says it has no checksum.

`--csv` refuses to overwrite a file that begins as a log does, old or new, sound or damaged, even
through a link. It exits 2 and prints no figures. `generate` and `convert` do replace a log.

The exit code is 1 for a damaged log, a malformed log, CSV or schedule, or logs with too many
regions between them, and 2 for a bad option or a file that can't be read or written.

## Counting several logs together
`count`, `ratings` and `sessions` take `--also LOG`, once for each other collector or late batch:

    printf 'viewer,device,region,second\n1,0,North,60\n2,0,East,45\n' > tmp/late.csv
    tmp/main convert tmp/late.csv tmp/late.log
    tmp/main count tmp/own.log --also tmp/late.log

- A viewer's number, a device's number and a second mean the same in each log, so a session can run
  through several, and a heartbeat that's in two is a duplicate. The event is as long as the
  longest.
- Regions with exactly the same name are one, and there can be 256 in all. The first log's are
  listed first, and then each new name as it's met, so here it's North, South, East.
- The order of the logs changes only that list, and never a figure. A tie between regions goes to
  the first name in byte order, as it does in one log that `convert` saved.
- Each log is checked as it would be alone. If one is refused, the error names it, and no figures
  are printed or saved. `--csv` never replaces any of them.

## Rating parts of the event
`ratings` gives the figures of each period in a schedule, such as the match or an ad campaign:

    printf 'period,from,to\nMatch,0:30:00,1:17:00\nMatch,1:32:00,2:22:00\nSpot,4800,4830\n' > tmp/plan.csv
    tmp/main ratings tmp/final.log tmp/plan.csv --least 60 --csv tmp/rated.csv

The report begins:

```
Reach needs 60 s (allowed gap: 30 s)

Match (97 min 00 s)
Region             Reach  Throughout       Average       Peak       At               Watched
Everywhere     1,719,897     471,804  1,253,147.11  1,459,289  2:21:50  121,555,269 min 14 s
Africa           206,703      65,994    151,737.20    175,748  2:21:50   14,718,508 min 30 s
Asia             343,807      32,881    244,048.68    291,722  2:21:50   23,672,721 min 49 s
```

- **Reach** is the viewers who watched at least `--least` of the period's seconds (1 by default), or
  all of them if it's shorter. **Throughout** is those who watched all of them. For these two, a
  viewer belongs to the region where they counted for most of those seconds, or the first in a tie.
- **Average** is the time watched divided by the period's length, with an exact half of a hundredth
  rounded up.
- **Peak**, **At** and **Watched** are as in `count`, over just the period's seconds.

Sessions come from the whole log, with `--gap` as in `count`. `--csv` saves the same rows with plain
numbers, and an apostrophe before any name that could run as a formula.

A schedule is read as `convert` reads CSV, and has 1 to 10,000 rows. A time is whole seconds or
H:MM:SS. A row includes `from` and excludes `to`, which can't be after the event's end. Rows with the
same name make one period, in which each second counts once, and different periods may overlap. A
name can't be blank, have control characters, or begin or end with white space, U+200B, U+2060 or
U+FEFF.

## How it counts
- A **session** is one device's heartbeats, each at most the gap after the one before. It covers the
  seconds from its first heartbeat to its last, including both.
- A viewer is **watching** in any second that one of their sessions covers. They count in the region
  where they tuned in, until they stop watching.
- A **drop-off** is the net fall in the audience from one second to the second a window later.

A heartbeat is 8 bytes, so a log holds viewers numbered below 2^32, 64 devices for each, 256 regions
and 262,144 seconds (72 hours). src/log_file.stet gives the format. NOTES.md has the finer rules.

## Speed
These are median times on four 2.7 GHz cores, with the input cached. They include the checksum,
which adds about 0.1 s to reading a billion heartbeats on four threads.

| Job | Time | Memory |
|-|-|-|
| `count` a billion heartbeats of the made-up final, with `--csv` | 2.5 s | 3.6 GB |
| The same on one thread | 9.7 s | 3.6 GB |
| The same with viewers' numbers spread over all 32 bits | 3.7 s | 8.1 GB |
| The same spread over 72 hours | 6.2 s | 4.2 GB |
| A billion heartbeats from a billion viewers | 15 s | 8.1 GB |
| `convert` 100 million rows (2.3 GB), of which the disk needs 0.55 s | 0.8 s | 36 MB |

**`count`** holds every heartbeat in memory. Threads read the log in blocks and deal it into 2,048
shards by viewer (src/shards.stet). A sample of the log chooses how few bits a heartbeat can be kept
in, which is 28 for the final, and one that doesn't fit keeps all 64 (src/compact.stet). Each thread
then takes a shard at a time (src/sweep.stet), and marks each device's heartbeats in a bitmap of the
event's seconds (src/timelines.stet), where its sessions are runs of bits (src/bit_runs.stet). A
shard that's too sparse for bitmaps is sorted instead, which takes 8 more bytes for each of its
heartbeats. The thread merges each viewer's sessions (src/sessions.stet), and records starts and
stops in its own difference arrays (src/tally.stet), which take 8 bytes for each second of each
region. A parallel prefix sum turns those into audiences.

**`--also`** puts all the logs' blocks in one queue, and deals them into the same shards
(src/log_file.stet), with one numbering of the regions (src/joint.stet). So the final in four
logs that number their regions differently takes the same memory as in one, and up to 0.2 s more.
With a seventh region it takes 4.1 GB, whether that comes in a late batch or in the one log.

**`ratings`** makes the same sweep. These are medians of five runs on the billion-heartbeat final, on
four shared cores, where the best runs took about half as long. None took over 3.6 GB, and `--least`
doesn't change the work.

| Schedule | Default gap | `--gap 10` | `--gap 0` |
|-|-|-|-|
| None, with `count` in the same runs | 2.9 s | 4.7 s | 4.4 s |
| The match, every minute and 100 spots | 2.5 s | 4.3 s | 7.7 s |
| 500 campaigns of twenty 30-second spots, 540 s apart | 3.2 s | 5.5 s | 8.8 s |
| The same with the spots at random times | 3.6 s | 6.8 s | 9.8 s |
| 10,000 periods of a minute, one starting each second | 4.5 s | 9.1 s | 12.6 s |
| 10,000 periods that each cover nearly all of the final | 6.3 s | 8.4 s | 10.2 s |
| 10,000 periods between random times | 6.2 s | 9.6 s | 13.5 s |

**The slowest kind of schedule is the last:** thousands of separate periods that overlap, in no order
of time. Its cost goes by the viewers times the rows, so it can still take minutes on a log that's
unlike the final. In one run each with `--gap 0`, it took 13 s for ten million viewers of one
heartbeat, 15 s for 200,000 who each hop 500 times among 6 regions, and 10 s for just 4,000 who hop
among 256.

A period's Reach and Throughout start from the audience of its first second, and are corrected for
just the viewers who start or stop between its first second and its last (src/reach.stet). Where a
viewer would need many corrections, their time so far is read at the two ends of every row instead,
for 16 viewers at once (src/meter.stet, src/metered.stet). A viewer with several regions takes a
whole turn of that alone, and one with more than 16 can't use it. A thread takes 16 bytes for each
period in each region, and some tens of MB at most for the viewers who await their turn. The other
figures come from each second's audience (src/series.stet).

**`convert`** reads chunks of a file on all cores (src/csv_log.stet), with vector code for rows of
the usual shape (src/quick_rows.stet), and writes the log as it goes. Rows with quotes, other than
around the region, take about eight times as long. A pipe is read on one thread, and so is most of a
file that has line breaks in its cells. If the log's path is a symbolic link, the log is held in
memory until the end.

## What's proved
The proofs cover the counting, on the code that really runs, against the definitions in
src/rules.stet. **They start at the heartbeats that have been read, and stop at the numbers that the
report is given.** Reading files and showing the numbers are only tested, apart from the few points
listed here. The proofs rule out a wrong number, and not a crash. They also rely on the threads
sharing out the work rightly, which is checked on every run.

For `count` (from `Shards.add` to `sweep.measure`):

- A viewer counts once in every second of their sessions, and in no other, however many devices or
  duplicates they have.
- A session ends exactly when the silence exceeds the gap, even if its device changes region.
- A viewer counts in the region where they tuned in, and in every second the regions add up to the
  whole audience.
- The numbers of viewers, sessions, heartbeats and duplicates are exact.
- No heartbeat is lost or changed while it's held in memory.
- The order of the heartbeats, and which thread has which, never change a figure.

Given each second's audience:

- The peak is the highest, at the first second that reached it.
- The time watched is the sum of each viewer's own time, with nothing rounded.
- The drop-offs really happened, don't overlap, and come sharpest first and earliest in a tie. One
  is only left out if it overlaps one that ranks above it, or if the list is full of those that do.

For `ratings`, given each period's rows (from `Period.new` to `ratings.measure`):

- A period has just the seconds of its rows, each once, however they're split or ordered.
- A viewer counts once in Reach if they watched enough of those seconds, and in Throughout if they
  missed none, and otherwise not at all. That's in the region where they counted for the most.
- Peak, At and Watched are those of `count`'s audience in the same seconds, and Average is the
  nearest hundredth, with a half rounded up.
- The regions' Reach, Throughout and Watched add up to Everywhere's.
- No figure depends on the other periods, the order of the heartbeats or the threads.

In both commands, a tie between regions goes to the first in the log's list. With `--also` and logs
whose lists differ, it goes to the first name in byte order, which may not be the first one shown.

For `--also`, given what each log's header says:

- The event is as long as the longest log, and has just the logs' regions, each listed once. The
  logs have too many regions exactly when there are more than 256 names.
- Matching up the logs' regions keeps each heartbeat's viewer, device, second and region's name.
- The order of the logs doesn't change the event's length, or which region wins a tie.

That every heartbeat of every log is counted is only tested.

For `sessions`, the sessions and stretches cover just the seconds in which the viewer was watching.
Finding that viewer's heartbeats, putting them in order, and counting those in each session are only
tested.

For reading and converting:

- A log is refused if its size isn't what its header says.
- A heartbeat that's outside the event's seconds or regions is never counted.
- A log's 8 bytes hold a heartbeat with nothing lost, within the limits under "How it counts".
- `convert`'s fast reader, for rows of the usual shape, splits them at just their commas and line
  endings, and reads each number and region exactly as written. **That the saved log matches the
  CSV is only tested.** That includes taking each line as one row, using the header's columns,
  reading unusual rows, and keeping each heartbeat's region when the regions are put in order.

## What's checked on every run
- That each shard was swept exactly once, and that the threads agree on the event and on how
  heartbeats are kept. The proofs don't follow how threads take turns, so `count` and `ratings`
  check this, and would crash before they gave a figure.
- A log's header and size, and each heartbeat's second and region.
- A log's checksum, a CRC-64. In an old log that has none, damage that leaves a heartbeat valid
  isn't noticed, and a stretch of zeros is valid.
- That a log or a CSV file kept its size and modification time while it was read.

## What's only tested
- That the reader hands over each of a log's heartbeats exactly once, on any number of threads, and
  reads the header rightly (src/log_file.tests, src/turns.tests).
- With `--also`, that it does so for every log, each renumbered by its own header, and that one bad
  log stops all the figures. Also the order in which regions are listed, and which log an error
  names (src/log_file.tests, src/joint.tests, src/main.tests).
- That a damaged log is refused and a whole one isn't, however it was saved and on any number of
  threads (src/main.tests, src/log_file.tests, test/damaged.sh).
- That the options reach the count, and that the report, its chart, the CSV and the `sessions`
  command show the right numbers in the right places (src/main.tests).
- Reading a schedule: its times, which rows make each period, and what's refused
  (src/schedule.tests).
- That the periods and options reach `ratings.measure`, that its numbers are shown and saved in the
  right places, and that `--csv` is replaced whole and never over an input (src/main.tests,
  src/report.tests).
- That `--csv` never replaces a log (src/main.tests, test/run.sh).
- That a valid log is counted and rated without a crash.
- The rest of reading CSV, whose heartbeats and errors are compared with a plain version's
  (src/plain_csv.tests). That includes refusing a last line that's cut off or a confusing name, and
  putting the regions in order, so that the order of the rows doesn't settle a tie.
- That CSV with a zero byte never gives a log or a figure (src/csv_log.tests, src/schedule.tests).
- That `convert --seconds` sets the event's length, and refuses any later row (src/csv_log.tests).
- That `convert` replaces a log whole or not at all.
- The made-up data, and writing logs.

Two scripts try the built program from the log to the report. test/recount.stet compares `count`
and `ratings` with a plain count that shares none of their code, on 10 million heartbeats of the
final and on three unruly logs of 2 to 3 million, each whole and dealt into three.
test/same_figures.sh compares `count` across orders and thread counts on 20 million.
`slow/billion.sh tmp/main` runs both on a billion. test/ratings_speed.sh checks that `ratings` takes
at most 15 times as long as `count --gap 0`, on 20 million and with 26 of the largest schedules.
