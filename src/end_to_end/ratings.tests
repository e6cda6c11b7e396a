// What `ratings` reports, saves and refuses, for one log.
import server/scenarios { CommandResult, check_all_or_nothing, run_command, write_file }
import /src/main { cut_short, four_viewers, refusal, save_log, with_match, with_tool }

test "ratings reports each period's figures" with scenarios {
  expected = """
    Reach needs 1 s (allowed gap: 30 s)

    Match (1 min 40 s)
    Region      Reach  Throughout  Average  Peak       At     Watched
    Everywhere      4           1     1.51     3  0:01:00  2 min 31 s
    North           2           1     1.15     2  0:00:10  1 min 55 s
    South           2           0     0.36     2  0:01:00  0 min 36 s

    Break (0 min 20 s)
    Region      Reach  Throughout  Average  Peak       At     Watched
    Everywhere      3           2     2.05     3  0:00:40  0 min 41 s
    North           2           1     1.05     2  0:00:40  0 min 21 s
    South           1           1     1.00     1  0:00:40  0 min 20 s

    """
  with_match(() => {
    expect run_command("ratings match.log plan") == CommandResult { stdout: expected }
  })
}

test "--least changes only Reach" with scenarios {
  expected = """
    Reach needs 30 s (allowed gap: 30 s)

    Match (1 min 40 s)
    Region      Reach  Throughout  Average  Peak       At     Watched
    Everywhere      2           1     1.51     3  0:01:00  2 min 31 s
    North           1           1     1.15     2  0:00:10  1 min 55 s
    South           1           0     0.36     2  0:01:00  0 min 36 s

    Break (0 min 20 s)
    Region      Reach  Throughout  Average  Peak       At     Watched
    Everywhere      2           2     2.05     3  0:00:40  0 min 41 s
    North           1           1     1.05     2  0:00:40  0 min 21 s
    South           1           1     1.00     1  0:00:40  0 min 20 s

    """
  with_match(() => {
    expect run_command("ratings match.log plan --least 30 --csv out")
      == CommandResult { stdout: expected }
  })
}

test "ratings takes a gap, and rows that overlap" with scenarios {
  rows: List<Text> = [
    `68,x,"Sponsor, Inc.",62`,
    `41,x,"Edge",33`,
    `20,x,"Sponsor, Inc.",15`,
    `65,x,"Sponsor, Inc.",60`,
    `120,x,"Last",119`,
  ]
  expected = """
    Reach needs 1 s (allowed gap: 29 s)

    Sponsor, Inc. (0 min 13 s)
    Region      Reach  Throughout  Average  Peak       At     Watched
    Everywhere      3           1     1.15     2  0:01:00  0 min 15 s
    North           1           0     0.46     1  0:00:15  0 min 06 s
    South           2           1     0.69     2  0:01:05  0 min 09 s

    Edge (0 min 08 s)
    Region      Reach  Throughout  Average  Peak       At     Watched
    Everywhere      3           0     0.38     2  0:00:40  0 min 03 s
    North           1           0     0.13     1  0:00:40  0 min 01 s
    South           2           0     0.25     1  0:00:35  0 min 02 s

    Last (0 min 01 s)
    Region      Reach  Throughout  Average  Peak       At     Watched
    Everywhere      1           1     1.00     1  0:01:59  0 min 01 s
    North           1           1     1.00     1  0:01:59  0 min 01 s
    South           0           0     0.00     0  0:01:59  0 min 00 s

    """
  with_match(() => {
    write_file("ads", "to,note,period,from\r\n{rows.join("\r\n")}\r\n")
    expect run_command("ratings match.log ads --gap 29") == CommandResult { stdout: expected }
  })
}

test "a viewer who watched as long in two regions is in the first one's Reach" with scenarios {
  expected = """
    Reach needs 1 s (allowed gap: 30 s)

    Spots (0 min 10 s)
    Region      Reach  Throughout  Average  Peak       At     Watched
    Everywhere      1           1     1.00     1  0:00:00  0 min 10 s
    North           1           1     0.50     1  0:00:45  0 min 05 s
    South           0           0     0.50     1  0:00:00  0 min 05 s

    """
  with_tool(() => {
    save_log("own", four_viewers)
    write_file("plan", "period,from,to\nSpots,0,5\nSpots,45,50\n")
    expect run_command("ratings own.log plan") == CommandResult { stdout: expected }
  })
}

test "ratings --csv saves the same rows" with scenarios {
  expected = """
    period,region,seconds,reach,throughout,average,peak,peak_second,watched_seconds
    Match,everywhere,100,4,1,1.51,3,60,151
    Match,North,100,2,1,1.15,2,10,115
    Match,South,100,2,0,0.36,2,60,36
    Break,everywhere,20,3,2,2.05,3,40,41
    Break,North,20,2,1,1.05,2,40,21
    Break,South,20,1,1,1.00,1,40,20

    """
  with_match(() => {
    expect run_command("ratings match.log plan --csv out") == run_command("ratings match.log plan")
    expect scenarios.read_file("out") == expected
  })
}

test "whatever fails, ratings leaves the old CSV or the new one" with scenarios {
  set_time_limit(120s)
  with_tool(() => {
    write_file("out", "old")
    check_all_or_nothing("ratings log plan --csv out")
  })
}

test "a bad schedule gets its first bad line, and no figure" with scenarios {
  (rows, problem) = each(
    ("Match,0,120\nTrophy,100,121\n", `line 3: "to" is too late, since the event ends at 0:02:00`),
    ("Match,0,40\nSpot,0:00:50,50\nSpot,x,60\n", `line 3: "from" has to be before "to"`),
    (
      "Match,0,40\nBreak,40,60\nMatch,0:00:60,120\n",
      `line 4: "from" has to be whole seconds or H:MM:SS`,
    ),
    ("Match,0,12", "line 2: {cut_short}"),
    ("", "it has no rows"),
  )
  with_match(() => {
    write_file("bad", "period,from,to\n{rows}")
    expect run_command("ratings match.log bad --csv out")
      == refusal(1, "can't use the schedule: {problem}")
    expect scenarios.read_file("out") is none
  })
}

test "a column that a schedule lacks is reported at its header" with scenarios {
  with_tool(() => {
    write_file("plan", "period,from,end\nMatch,0,60\n")
    expect run_command("ratings log plan")
      == refusal(1, "can't use the schedule: line 1: the header has no column named to")
  })
}

test "ratings exits with 2 for a missing schedule or a bad option" with scenarios {
  with_match(() => {
    expect run_command("ratings match.log x") == refusal(2, "\"x\": no such file or folder")
    for option in ["--least 0", "--least -1", "--gap -1"] {
      expect run_command("ratings match.log plan {option}")
        is CommandResult { exit_code: 2, stdout: "", .. }
    }
  })
}
