# Reviews

## 2027-01-08, at 88e19a3
I found one bug, which is in speed. I saw no wrong figure, lost data or crash, with `--also` or
without.

### Bug: `ratings` takes minutes for ad campaigns if viewers have many sessions
This rates 500 campaigns, each of twenty 30-second spots spread through the final:

    tmp/main generate tmp/final.log --heartbeats 1000000000
    awk 'BEGIN { print "period,from,to"; for (c = 0; c < 500; c++)
      for (s = c % 18 * 30; s < 10800; s += 540) print "C" c "," s "," s + 30 }' > tmp/ads.csv
    tmp/main ratings tmp/final.log tmp/ads.csv --gap 10

**It should** take seconds. README.md offers `ratings` for ad campaigns, the schedule is within its
10,000 rows, and the gap is the players' own interval between heartbeats. `count --gap 10` takes
3.1 s on this log. Given the heartbeats in memory, a throwaway C program found the sessions and the
same Reach and Throughout for Everywhere in 5 s, on the same four cores. (It skipped the regions,
and took another minute to load the log in a plain way.)

**It took** 416 s, though those figures were right. With the default gap it takes 15 s. A smaller
schedule shows it too: 100 campaigns of 20 spots at random times take 4.6 s with the default gap,
91 s with `--gap 10` and 369 s with `--gap 0`. README.md does say that many long periods cost time,
but its worst case is 52 s, and it gives 7.8 s for `--gap 0`. For a quick try, leave out
`--heartbeats`: `ratings` then takes 4.5 s, and `count` 0.1 s.

### For the owner to decide
README.md or NOTES.md names each of these gaps, so none is a bug. I tried them, and each could hurt.
1. **CSV that's cut between rows gives low figures with no warning.** `head -3` of README.md's
   own.csv, piped into `convert`, exits 0 and saves two of the three heartbeats. An export that dies
   half way could look the same. Should `convert` say how many rows it saved, or be told how many to
   expect?
2. **A damaged old log still gives figures.** With its second half zeroed, an old log of ten million
   heartbeats took the peak from 14,535 to 9,234. It exits 0, with the same warning as a sound one.
   Should an old log need an option to be counted?
3. **Names that look the same can be different regions.** `North`, `North` with a zero-width space
   after it, and `North` with a byte-order mark before it make three rows that look alike, and split
   that region's audience. That's likelier now that logs come from several collectors. Should such
   names get a warning?
4. **`--csv` can have two columns of one name.** That happens with regions `=a` and `'=a`, and when
   an old log has a region called `second`. A reader that goes by name may take the wrong one.
5. **With `--also`, a tie may not go to the region that's shown first.** If a viewer tunes in from
   South in the first log and from East in the second, in the same second, South is listed first and
   East gets them. And if another program wrote a log whose list is South, North, adding a log with
   no heartbeats and a different list moves a tied viewer from South to North. This is the open
   question in NOTES.md.

### What I tried
- About 9,000 random events in 1 to 8 logs, against a model written from README.md and NOTES.md. It
  compared `count`'s figures and drop-offs, both `--csv` files and `sessions`. They had old, new,
  empty and repeated logs, up to 256 regions, ties, and the least and greatest gaps and windows.
- About 800 random CSVs of up to 120,000 rows, from files and pipes, against the log that each should
  give or the line that should be refused. They had quotes, mixed line endings, late regions, and
  cells with line breaks that look like rows. Also odd names, and schedules at each of their limits.
- A second log cut at every byte, with every bit flipped, and joined to itself. A second log
  overwritten, shortened, extended, replaced and removed during a count. 256 and 257 regions in all.
- `--csv` aimed at an input through links, other spellings and standard input. A full device, two
  saves to one name at once, a killed save, and a pipe that stalls for two minutes within a row.
- The billion-heartbeat final alone, twice, and with a small late batch before or after it. 5,000
  logs at once, 256 regions over 72 hours, and one viewer with three million heartbeats.
