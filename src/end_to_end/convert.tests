// What `convert` saves and refuses, and then what its `--seconds` changes.
import file_details
import server/scenarios { CommandResult, check_all_or_nothing, run_command, write_file }
import /src/main { beats, cut_short, refusal, sample_log, save_log, with_tool }

// These rows are enough for the quick reader to take the one that comes after them.
fn after_usual_rows(region: Str, last_row: Str) -> Text {
  "viewer,device,region,second\n{"1,0,{region},0\n".repeat(300)}{last_row}\n"
}

// The event lasts a minute, and its last heartbeat is half way through.
fn with_quiet_ending(scene: fn()) {
  with_tool(() => {
    save_log("quiet", "1,0,North,0 1,0,North,30", options: "--seconds 60")
    scene()
  })
}

test "convert makes a log from CSV" with scenarios {
  var text = "viewer,device,second,region\n"
  for (viewer, device, second, region) in beats {
    text.add("{viewer},{device},{second},{if region == 0 { "North" } else { "South" }}\n")
  }

  with_tool(() => {
    write_file("in.csv", text)
    expect run_command("convert in.csv out") == CommandResult {}
    expect scenarios.read_file_bytes("out") == sample_log()
    expect run_command("convert in.csv in.csv")
      == refusal(2, "the output would overwrite the input")
  })
}

test "a region isn't taken for a common one that it resembles" with scenarios {
  (common, rare) =
    each(("Central A Eastern", "Central B Eastern"), ("145 District", "301 District"))
  expected = """
    Session on  {"Region".pad_end(rare.size)}    First     Last  Heartbeats
    device 0    {rare}  0:00:00  0:00:00           1

    {"Counted in".pad_end(rare.size)}    First     Last     Watched
    {rare}  0:00:00  0:00:00  0 min 01 s

    """
  with_tool(() => {
    write_file("in.csv", after_usual_rows(common, "2,0,{rare},0"))
    expect run_command("convert in.csv out") == CommandResult {}
    expect run_command("sessions out 2") == CommandResult { stdout: expected }
  })
}

test "whatever fails, convert leaves the old log or the new one" with scenarios {
  set_time_limit(120s)
  with_tool(() => {
    write_file("in.csv", "viewer,device,region,second\n1,0,A,0\n")
    check_all_or_nothing("convert in.csv log", reads: ["count log"])
  })
}

test "convert saves nothing if a row is bad" with scenarios {
  with_tool(() => {
    write_file("in.csv", "viewer,device,region,second\n1,0,A,0\n1,64,A,0\n")
    expect run_command("convert in.csv log")
      == refusal(1, "can't use the CSV: line 3: the device has to be a whole number from 0 to 63")
    expect scenarios.read_file_bytes("log") == sample_log()
  })
}

test "a viewer that isn't a number is refused after many good rows" with scenarios {
  with_tool(() => {
    write_file("in.csv", after_usual_rows("North", "u12345,0,North,0"))
    expect run_command("convert in.csv out") == refusal(
      1,
      "can't use the CSV: line 302: the viewer has to be a whole number from 0 to 4294967295",
    )
  })
}

test "a column that convert's CSV lacks is reported at its first row" with scenarios {
  with_tool(() => {
    write_file("in.csv", "viewer,region,second\n1,North,0\n")
    expect run_command("convert in.csv out")
      == refusal(1, "can't use the CSV: line 2: the header has no column named device")
  })
}

test "convert saves nothing if the last row is cut off" with scenarios {
  text = "viewer,device,region,second\n1,0,North,12330\n1,0,North,12"
  with_tool(() => {
    write_file("in.csv", text)
    expect run_command("convert in.csv log") == refusal(1, "can't use the CSV: line 3: {cut_short}")
    expect scenarios.read_file_bytes("log") == sample_log()
  })
}

test "a zeroed block in an ignored cell is a bad line, in heartbeats or a schedule" with scenarios {
  zeros = "\u{0}".repeat(20)
  rows = "1,0,North,0,Firefox\n2,0,North,0,Fire{zeros}fox\n4,0,North,0,Firefox\n"
  problem = "this row has a zero byte, so the file may be damaged"
  with_tool(() => {
    write_file("in.csv", "viewer,device,region,second,browser\n{rows}")
    expect run_command("convert in.csv out") == refusal(1, "can't use the CSV: line 3: {problem}")

    write_file("plan", "period,from,to,note\nMatch,0,10,\"first{zeros} half\"\nSpot,10,20,ad\n")
    expect run_command("ratings log plan --csv out")
      == refusal(1, "can't use the schedule: line 2: {problem}")
    expect scenarios.read_file_bytes("out") is none
  })
}

test "convert refuses a region that looks like another, or like a column of --csv" with scenarios {
  (name, problem) = each(
    ("North ", "begins or ends with white space"),
    ("EveryWhere", "has a name that --csv uses for another column"),
  )
  with_tool(() => {
    write_file(
      "in.csv",
      "viewer,device,region,second\n1,0,North,0\n2,0,Second City,0\n3,0,Everywhere else,0\n4,0,{name},0\n",
    )
    expect run_command("convert in.csv log")
      == refusal(1, "can't use the CSV: line 5: the region \"{name}\" {problem}")
    expect scenarios.read_file_bytes("log") == sample_log()
  })
}

test "convert refuses a region that differs from another by a zero-width space" with scenarios {
  rows = "1,0,North,0\n2,0,South\u{200d},0\n3,0,North\u{200b},0\n"
  problem = "the region \"North\u{200b}\" begins or ends with the invisible character U+200B"
  with_tool(() => {
    write_file("in.csv", "viewer,device,region,second\n{rows}")
    expect run_command("convert in.csv out") == refusal(1, "can't use the CSV: line 4: {problem}")
    expect scenarios.read_file_bytes("out") is none
  })
}

test "with --seconds, an event can be rated to its real end" with scenarios {
  expected = """
    Reach needs 1 s (allowed gap: 30 s)

    Whole (1 min 00 s)
    Region      Reach  Throughout  Average  Peak       At     Watched
    Everywhere      2           0     0.68     2  0:00:10  0 min 41 s
    North           1           0     0.52     1  0:00:00  0 min 31 s
    South           1           0     0.17     1  0:00:10  0 min 10 s

    Credits (0 min 20 s)
    Region      Reach  Throughout  Average  Peak       At     Watched
    Everywhere      0           0     0.00     0  0:00:40  0 min 00 s
    North           0           0     0.00     0  0:00:40  0 min 00 s
    South           0           0     0.00     0  0:00:40  0 min 00 s

    """
  with_quiet_ending(() => {
    save_log("b", "2,0,South,10 2,0,South,19")
    write_file("plan", "period,from,to\nWhole,0,60\nCredits,40,60\n")
    expect run_command("ratings quiet.log plan --also b.log") == CommandResult { stdout: expected }
  })
}

test "the seconds after the last heartbeat are in the chart, drop-offs and --csv" with scenarios {
  rows = List.filled_by(60, second => "{second},{Int(second <= 30)},{Int(second <= 30)}\n")
  with_quiet_ending(() => {
    printed = run_command("count quiet.log --window 1 --csv out").stdout
    expect printed.contains(" 0:00:59\n")
    expect printed.ends_with("0:00:30  0:00:31       1      0     1\n")
    expect scenarios.read_file("out") == "second,everywhere,North\n{rows.join("")}"
  })
}

test "--seconds is from 1 to 262,144, and has to be after every row" with scenarios {
  problem = "line 3: the second has to be a whole number from 0 to 29"
  with_quiet_ending(() => {
    expect run_command("convert quiet.csv out --seconds 30")
      == refusal(1, "can't use the CSV: {problem}")
    for value in ["0", "-1", "262145", "1.5", "0:01:00", "99999999999999999999"] {
      expect run_command("convert quiet.csv out --seconds {value}").exit_code == 2
    }

    expect scenarios.read_file_bytes("out") is none
    write_file("one.csv", "viewer,device,region,second\n1,0,North,0\n")
    for value in [1, 262_144] {
      expect run_command("convert one.csv out --seconds {value}") == CommandResult {}
    }
  })
}

test "--seconds gives the same log through a link" with scenarios {
  with_quiet_ending(() => {
    file_details.make_symlink("out", "link")
    expect run_command("convert quiet.csv link --seconds 60") == CommandResult {}
    expect scenarios.read_file_bytes("out") == scenarios.read_file_bytes("quiet.log")
  })
}
