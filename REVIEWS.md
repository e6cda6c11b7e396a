# Reviews

## 2027-01-08, at 88e19a3
I found one bug, which is in speed. I saw no wrong figure, lost data or crash, with `--also` or
without.

### Bug: `ratings` takes minutes for ad campaigns if viewers have many sessions
This rates 500 campaigns, each of twenty 30-second spots spread through the final:

    tmp/main generate tmp/final.log --heartbeats 1000000000
    awk 'BEGIN { print "period,from,to"; for (c = 0; c < 500; c++)
      for (s = c % 18 * 30; s < 10800; s += 540) print "C" c "," s "," s + 30 }' > tmp/ads.csv
    tmp/main ratings tmp/final.log tmp/ads.csv --gap 10

**It should** take seconds. README.md offers `ratings` for ad campaigns, the schedule is within its
10,000 rows, and the gap is the players' own interval between heartbeats. `count --gap 10` takes
3.1 s on this log. Given the heartbeats in memory, a throwaway C program found the sessions and the
same Reach and Throughout for Everywhere in 5 s, on the same four cores. (It skipped the regions,
and took another minute to load the log in a plain way.)

**It took** 416 s, though those figures were right. With the default gap it takes 15 s. A smaller
schedule shows it too: 100 campaigns of 20 spots at random times take 4.6 s with the default gap,
91 s with `--gap 10` and 369 s with `--gap 0`. README.md does say that many long periods cost time,
but its worst case is 52 s, and it gives 7.8 s for `--gap 0`. For a quick try, leave out
`--heartbeats`: `ratings` then takes 4.5 s, and `count` 0.1 s.

### For the owner to decide
README.md or NOTES.md names each of these gaps, so none is a bug. I tried them, and each could hurt.
1. **CSV that's cut between rows gives low figures with no warning.** `head -3` of README.md's
   own.csv, piped into `convert`, exits 0 and saves two of the three heartbeats. An export that dies
   half way could look the same. Should `convert` say how many rows it saved, or be told how many to
   expect?
2. **A damaged old log still gives figures.** With its second half zeroed, an old log of ten million
   heartbeats took the peak from 14,535 to 9,234. It exits 0, with the same warning as a sound one.
   Should an old log need an option to be counted?
3. **Names that look the same can be different regions.** `North`, `North` with a zero-width space
   after it, and `North` with a byte-order mark before it make three rows that look alike, and split
   that region's audience. That's likelier now that logs come from several collectors. Should such
   names get a warning?
4. **`--csv` can have two columns of one name.** That happens with regions `=a` and `'=a`, and when
   an old log has a region called `second`. A reader that goes by name may take the wrong one.
5. **With `--also`, a tie may not go to the region that's shown first.** If a viewer tunes in from
   South in the first log and from East in the second, in the same second, South is listed first and
   East gets them. And if another program wrote a log whose list is South, North, adding a log with
   no heartbeats and a different list moves a tied viewer from South to North. This is the open
   question in NOTES.md.

### What I tried
- About 9,000 random events in 1 to 8 logs, against a model written from README.md and NOTES.md. It
  compared `count`'s figures and drop-offs, both `--csv` files and `sessions`. They had old, new,
  empty and repeated logs, up to 256 regions, ties, and the least and greatest gaps and windows.
- About 800 random CSVs of up to 120,000 rows, from files and pipes, against the log that each should
  give or the line that should be refused. They had quotes, mixed line endings, late regions, and
  cells with line breaks that look like rows. Also odd names, and schedules at each of their limits.
- A second log cut at every byte, with every bit flipped, and joined to itself. A second log
  overwritten, shortened, extended, replaced and removed during a count. 256 and 257 regions in all.
- `--csv` aimed at an input through links, other spellings and standard input. A full device, two
  saves to one name at once, a killed save, and a pipe that stalls for two minutes within a row.
- The billion-heartbeat final alone, twice, and with a small late batch before or after it. 5,000
  logs at once, 256 regions over 72 hours, and one viewer with three million heartbeats.

## 2027-01-08, at d874d31
This second review looked where the first didn't. I saw no wrong figure from sound input, lost data
or crash. The bug above is still open, and I found a second case of it, which a fix should cover.

### Bug: with a small gap, `ratings` takes minutes for many short periods too
Each campaign above spans the whole final. Here each period is one row of one minute, which gives a
rolling one-minute Reach:

    tmp/main generate tmp/final.log --heartbeats 1000000000
    awk 'BEGIN { print "period,from,to"; for (s = 0; s < 10000; s++)
      print "s" s "," s "," s + 60 }' > tmp/rolling.csv
    tmp/main ratings tmp/final.log tmp/rolling.csv --gap 0

**It should** take seconds. README.md says that "many short periods cost little", and `count --gap 0`
takes 5.9 s on this log. A throwaway C program got the same Reach for Everywhere in all 10,000
periods in 0.8 s, on the same four cores. (It skipped the regions and the other figures, and first
took 40 s to load the log on one thread.)

**It took** 144 s, and 135 s on a second run. The other times here are from one run each:

| Schedule | Default gap | `--gap 10` | `--gap 0` |
|-|-|-|-|
| 10,000 periods of 60 s, as above | 3.9 s | 71 s | 144 s |
| 10,000 of 30 s | 4.3 s | 60 s | 110 s |
| 10,000 of 1 s, as in README.md | 3.9 s | 18 s | 52 s |

For a quick try, leave out `--heartbeats`: `ratings` then takes 1.6 s, and `count` 0.1 s.

### For the owner to decide
These follow from rules in README.md or NOTES.md, so none is a bug. I tried each.
1. **A zeroed block in CSV can lose rows with no warning.** I zeroed 4,096 bytes, as a crash might,
   in 100,000 rows that each end in an ignored column with a browser's name. At 79 of 100 random
   places `convert` exited 0, and at the first the peak fell from 100,000 to 99,953. The zeros pass
   for part of an ignored cell. Should a zero byte be refused in any column?
2. **A schedule that's cut between rows rates part of a period under its full name.** `head -2` of
   README.md's plan.csv rates Match with no warning. The only sign is its length, 47 minutes for 97.
3. **`--csv` replaces a log that isn't an input.** `count a.log --csv b.log`, typed for
   `--also b.log`, exits 0, and b.log's heartbeats are gone. Should `--csv` refuse to replace any log?
4. **A converted event can't be rated to its real end** if the last heartbeat comes earlier. With
   heartbeats at 0 and 30, the period from 0 to 60 is refused, and shortening it raises its Average
   and Throughout. Should `convert` take the event's length?

### What I tried
- `convert` on a billion rows (16 GB) whose last row has a new region that sorts first: from a file,
  from a pipe and through a link. All three logs were the same, and the final's regions kept their
  audience in every second. A bad row after those was refused at the right line.
- Nine logs of 500 million heartbeats that aren't like the final: in order of time or of viewer, with
  scattered viewers' numbers, 64 devices, up to 256 regions, and a region that changes with every
  heartbeat. Six had a known peak and time watched. In the other three, 30% or all of the heartbeats
  were viewer 0's, and the slowest command took 40 s.
- CSV with up to 100,000 other columns, a million line breaks in a cell, millions of empty lines,
  rows within two bytes of 1 MiB, 256 nearly equal names, UTF-16, lone CRs, stray quotes, and two
  exports joined with their headers. Each came from a file and from a pipe.
- Saves that fail part way, down to the last byte of a converted log. Outputs with private
  permissions, 255-byte and non-UTF-8 names, dangling links, and appended or closed standard streams.
- The chart against a model, and `ratings`' tables against its CSV, on 150 random events.
- `generate` with 700 sizes and seeds, each in two orders. Odd and extreme numbers in options, and
  one log given 19,000 and 60,000 times.
