// What `count` reports and saves, for one log.
import server/scenarios { CommandResult, run_command, start_command, write_file }
import /src/event { Event }
import /src/log_writer
import /src/main { four_viewers, refusal, sample_log, save_log, with_tool }

test "count reports the figures" with scenarios {
  expected = """
    Peak audience  2 at 0:00:10
    Watched        1 min 43 s
    Viewers        2
    Sessions       4 (allowed gap: 30 s)
    Heartbeats     9 (duplicates: 1)

              ███████████████████████████████
              ███████████████████████████████
              ███████████████████████████████
              ███████████████████████████████
    ████████████████████████████████████████████████████████████████████████
    ████████████████████████████████████████████████████████████████████████
    ████████████████████████████████████████████████████████████████████████
    ████████████████████████████████████████████████████████████████████████
    0:00:00                                                          0:01:11

    Region      Peak       At     Watched
    Everywhere     2  0:00:10  1 min 43 s
    North          1  0:00:00  1 min 11 s
    South          1  0:00:10  0 min 32 s

    Drop-offs over 60 s     From       To  Before  After  Lost
    Everywhere           0:00:10  0:01:10       2      1     1
    North                0:00:11  0:01:11       1      0     1
    South                0:00:10  0:01:10       1      0     1

    """
  with_tool(() => {
    for threads in ["", "--threads 1", "-j 3"] {
      expect run_command("count log {threads}") == CommandResult { stdout: expected }
    }
  })
}

test "the options change the gap and the drop-offs" with scenarios {
  with_tool(() => {
    longer = run_command("count log --gap 31").stdout
    expect longer.contains("Watched        2 min 13 s\n")
    expect longer.contains("Sessions       3 (allowed gap: 31 s)\n")
    expect run_command("count log --window 1").stdout.contains("0:00:40  0:00:41")
    expect run_command("count log --window 72").stdout.ends_with("\nNo drop-offs over 72 s\n")
    expect run_command("count log --drops 0").stdout.ends_with("0 min 32 s\n")
  })
}

test "a region's drop-offs are listed under its name, sharpest first" with scenarios {
  expected = """
    Peak audience  2 at 0:00:05
    Watched        1 min 01 s
    Viewers        4
    Sessions       6 (allowed gap: 10 s)
    Heartbeats     13 (duplicates: 1)

         ██████         ███████████
         ██████         ███████████
         ██████         ███████████
         ██████         ███████████
    ███████████████████████████████         ███████████         █          █
    ███████████████████████████████         ███████████         █          █
    ███████████████████████████████         ███████████         █          █
    ███████████████████████████████         ███████████         █          █
    0:00:00                                                          0:01:11

    Region      Peak       At     Watched
    Everywhere     2  0:00:05  1 min 01 s
    North          1  0:00:05  0 min 39 s
    South          1  0:00:00  0 min 22 s

    Drop-offs over 5 s     From       To  Before  After  Lost
    Everywhere          0:00:26  0:00:31       2      0     2
                        0:00:06  0:00:11       2      1     1
    North               0:00:26  0:00:31       1      0     1
                        0:00:46  0:00:51       1      0     1
    South               0:00:06  0:00:11       1      0     1
                        0:00:26  0:00:31       1      0     1

    """
  with_tool(() => {
    save_log("own", four_viewers)
    expect run_command("count own.log --gap 10 --window 5 --drops 2")
      == CommandResult { stdout: expected }
  })
}

test "a log with no heartbeats has no audience" with scenarios {
  expected = """
    Peak audience  0 at 0:00:00
    Watched        0 min 00 s
    Viewers        0
    Sessions       0 (allowed gap: 30 s)
    Heartbeats     0 (duplicates: 0)









    0:00:00                                                          2:59:59

    Region         Peak       At     Watched
    Everywhere        0  0:00:00  0 min 00 s
    Africa            0  0:00:00  0 min 00 s
    Asia              0  0:00:00  0 min 00 s
    Europe            0  0:00:00  0 min 00 s
    North America     0  0:00:00  0 min 00 s
    Oceania           0  0:00:00  0 min 00 s
    South America     0  0:00:00  0 min 00 s

    No drop-offs over 60 s

    """
  with_tool(() => {
    expect run_command("generate a -n 0") == CommandResult {}
    expect run_command("count a") == CommandResult { stdout: expected }
  })
}

test "--csv saves the audience of every second" with scenarios {
  var expected = "second,everywhere,North,South\n"
  for second in 0..72 {
    (north, south) = (Int(second <= 70), Int(10 <= second <= 40 or second == 71))
    expected.add("{second},{north + south},{north},{south}\n")
  }

  with_tool(() => {
    expect run_command("count log --csv out") == run_command("count log")
    expect scenarios.read_file("out") == expected
  })
}

test "a region that looks like a formula gets an apostrophe, in --csv alone" with scenarios {
  with_tool(() => {
    write_file("in.csv", "viewer,device,region,second\n1,0,=1+1,0\n")
    expect run_command("convert in.csv log") == CommandResult {}
    expect run_command("count log --csv out").stdout.contains("\n=1+1 ")
    expect scenarios.read_file("out") == "second,everywhere,'=1+1\n0,1,1\n"
    expect run_command("sessions log 1").stdout.contains("\n=1+1 ")
  })
}

test "a saved log still opens if its regions have invisible ends" with scenarios {
  event = Event { seconds: 1, regions: ["North", "North\u{200b}", "\u{feff}North", "A\u{2060}"] }
  with_tool(() => {
    log_writer.save_encoded("saved", event, [])
    expect run_command("count saved --csv out").exit_code == 0
    expect scenarios.read_file("out")
      == "second,everywhere,North,North\u{200b},\"\u{feff}North\",A\u{2060}\n0,0,0,0,0,0\n"
  })
}

test "a bad log exits with 1, and a missing one or a bad option with 2" with scenarios {
  with_tool(() => {
    write_file("short", sample_log()[..50])
    expect run_command("count short") == refusal(1, "can't use the log: it's cut short")
    expect run_command("count x") == refusal(2, "\"x\": no such file or folder")
    for option in ["--gap -1", "--window 0", "--drops -1", "--threads 0"] {
      expect run_command("count log {option}").exit_code == 2
    }
  })
}

test "a reader that goes away ends the tool with 141" with scenarios {
  with_tool(() => {
    process = start_command("count log")
    process.close_output()
    expect process.wait_for_exit(1m) == 141
  })
}
