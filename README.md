# Exact Peak Audience

Turns a live event's shuffled player heartbeats into viewing sessions and the exact audience in every
second, with peaks, minutes watched and the sharpest drop-offs by region.

    stet build
    tmp/main generate tmp/final.log --heartbeats 1000000000   # makes up a final, in an 8 GB file
    tmp/main count tmp/final.log --csv tmp/seconds.csv        # the report, and every second as CSV
    tmp/main sessions tmp/final.log 7                         # how viewer 7 was counted

Leave out `--heartbeats` for a quick try with ten million. The report begins:

```
Peak audience  1,459,289 at 2:21:50
Watched        159,074,859 min 45 s
Viewers        1,798,883
Sessions       2,965,879 (allowed gap: 30 s)
Heartbeats     1,000,000,000 (duplicates: 15,689,516)

                                      ▁▁▂▂▃▃▃▄▄▄▂▄▅▆▇▇███▂
            ▁▄▃▃▃▃▃▃▃▃▃▄▄▄▄▅▅▅▆     ▄█████████████████████
            ███████████████████▇   ▃██████████████████████
           ▅████████████████████▇▇█████████████████████████
          ▄█████████████████████████████████████████████████▄▂▂▁▁
        ▁▆███████████████████████████████████████████████████████▆
      ▃▅██████████████████████████████████████████████████████████▄
▂▃▄▅▇██████████████████████████████████████████████████████████████▇▄▂▁▁
0:00:00                                                          2:59:59

Region              Peak       At               Watched
Everywhere     1,459,289  2:21:50  159,074,859 min 45 s
Africa           175,748  2:21:50   19,290,078 min 01 s
Asia             291,722  2:21:50   30,671,177 min 43 s
```

`count` takes `--gap` (30 s by default), `--window` (60 s) and `--drops` (3 for each region), and
every command takes `--threads`. `generate --order 2` shuffles the same heartbeats another way, and
`--seed 2` makes up different ones. To count your own, convert them from CSV:

    printf 'viewer,device,region,second\n1,0,North,0\n1,0,North,30\n1,1,South,20\n' > tmp/own.csv
    tmp/main convert tmp/own.csv tmp/own.log
    tmp/main count tmp/own.log

A row of CSV can take up to 1 MiB (1,048,576 bytes), counting its line ending and any columns that
are ignored. `convert` refuses a longer one, so that a quote that's never closed can't fill the memory.

The exit code is 1 for a malformed log or CSV, and 2 for a bad option or a file that can't be read or
written.

## How it counts
- A **session** is one device's heartbeats, each at most the gap after the one before. It covers the
  seconds from its first heartbeat to its last, including both.
- A viewer is **watching** in any second that one of their sessions covers. They count in the region
  where they tuned in, until they stop watching.
- A **drop-off** is the net fall in the audience from one second to the second a window later.

A heartbeat is 8 bytes, so a log holds viewers numbered below 2^32, 64 devices for each, 256 regions
and 262,144 seconds (72 hours). src/log_file.stet gives the format. NOTES.md has the finer rules.

## Speed
These times are on four 2.1 GHz cores, with the input cached.

| Job | Time | Memory |
|-|-|-|
| `count` a billion heartbeats of the made-up final, with `--csv` | 2.2 s | 3.5 GB |
| The same on one thread | 9 s | 3.5 GB |
| The same with viewers' numbers spread over all 32 bits | 3 s | 7.9 GB |
| The same spread over 72 hours | 7 s | 4.1 GB |
| A billion heartbeats from a billion viewers | 20 s | 7.9 GB |
| `convert` 100 million rows (2.3 GB), of which the disk needs 0.45 s | 0.7 s | 35 MB |

**`count`** holds every heartbeat in memory. Threads read the log in blocks and deal it into 2,048
shards by viewer (src/shards.stet). A sample of the log chooses how few bits a heartbeat can be kept
in, which is 28 for the final, and one that doesn't fit keeps all 64 (src/compact.stet). Each thread
then takes a shard at a time, and marks each device's heartbeats in a bitmap of the event's seconds,
where its sessions are runs of bits (src/timelines.stet). A shard that's too sparse for bitmaps is
sorted instead, which takes 8 more bytes for each of its heartbeats. The thread merges each viewer's
sessions (src/sessions.stet), and records starts and stops in its own difference arrays
(src/sweep.stet), which take 8 bytes for each second of each region. A parallel prefix sum turns
those into audiences.

**`convert`** reads chunks of a file on all cores (src/csv_log.stet), with vector code for rows of the
usual shape (src/quick_rows.stet), and writes the log as it goes. Rows with quotes, other than around
the region, take about eight times as long. A pipe is read on one thread, and so is most of a file
that has line breaks in its cells. If the log's path is a symbolic link, the log is held in memory
until the end.

## What's proved
- Given a viewer's sessions, the stretches of time that are counted for them include every second of
  those sessions, exactly once, and no other second.
- Given a viewer's heartbeats in sorted order, their sessions cover just the seconds in which they
  were watching. A session runs through every silence up to the gap, and stops at the first longer
  one, or at its device's last heartbeat. This covers the `sessions` command and sparse shards.
  **`count` usually finds sessions in bitmaps, which is only tested.**
- Recording a stretch in a difference array adds one viewer to each of its seconds, and to no other.
- The parallel prefix sum gives the plain running totals.
- The peak of a list of audiences is its highest, at the first second that reached it.
- Packing a heartbeat into a log's 8 bytes loses nothing.

## What's only tested
- Finding sessions in bitmaps, which is compared with the proved way (src/timelines.tests).
- Sharding, keeping heartbeats in fewer bits, the choice of a viewer's region, adding up the threads'
  arrays and the regions, and the counts of viewers, sessions and duplicates. These are compared with
  a plain version (src/model.tests).
- That input order and thread count never change a figure. test/same_figures.sh checks the built
  program on 20 million heartbeats, and `slow/billion.sh tmp/main` on a billion.
- Reading CSV, whose heartbeats and errors are compared with a plain version's (src/plain_csv.tests),
  and that `convert` replaces a log whole or not at all.
- Drop-offs, minutes watched, the report, the made-up data, and reading and writing logs.

A log's size, and each heartbeat's second and region, are checked as it's read. It has no checksum, so
damage that leaves a heartbeat valid isn't noticed.
