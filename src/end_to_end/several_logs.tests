// How `--also` counts several logs together.
import io
import random
import server/scenarios { CommandResult, check_all_or_nothing, run_command, write_file }
import /src/main { refusal, sample_log, save_log, with_late_batch, with_tool, without_checksum }

// Returns a report's lines in sorted order, so that the order of its regions makes no difference.
fn sorted_lines(command: Str) -> List<Text> {
  outcome = run_command(command)
  expect outcome.exit_code == 0 and outcome.stderr == ""
  outcome.stdout.lines().map(line => copy line).sorted()
}

test "count --also counts the logs together, and a second copy as duplicates" with scenarios {
  expected = """
    Peak audience  5 at 0:00:51
    Watched        3 min 25 s
    Viewers        5
    Sessions       7 (allowed gap: 30 s)
    Heartbeats     16 (duplicates: 1)

                                         █
                                        ▄█▄▄▄
                                        █████
                   ▇                 ▇▇▇█████▇▇▇▇▇▇▇▇▇▇▇
           ▂▂▂▂▂▂▂▂█▂▂▂▂▂▂▂▂▂▂▂▂▂▂▂▂▂███████████████████▂▂▂▂▂▂▂
           ████████████████████████████████████████████████████
    ▅▅▅▅▅▅▅████████████████████████████████████████████████████▅▅▅▅▅▅▅▅▅▅▅▅▅
    ████████████████████████████████████████████████████████████████████████
    0:00:00                                                          0:01:39

    Region      Peak       At     Watched
    Everywhere     5  0:00:51  3 min 25 s
    North          2  0:00:20  1 min 23 s
    South          2  0:00:50  1 min 07 s
    East           1  0:00:45  0 min 55 s

    Drop-offs over 60 s     From       To  Before  After  Lost
    Everywhere           0:00:20  0:01:20       3      2     1
    North                0:00:20  0:01:20       2      1     1
    South                0:00:11  0:01:11       1      0     1

    """
  repeated = expected.cut_text("\nDrop-offs").0.replace("16 (duplicates: 1)", "23 (duplicates: 8)")
  with_late_batch(() => {
    expect run_command("count main.log --also late.log") == CommandResult { stdout: expected }
    expect run_command("count main.log --also main.log --also late.log --drops 0")
      == CommandResult { stdout: repeated }
  })
}

test "sessions --also joins a session across the logs" with scenarios {
  expected = """
    Session on  Region    First     Last  Heartbeats
    device 0    North   0:00:00  0:01:20           5

    Counted in    First     Last     Watched
    North       0:00:00  0:01:20  1 min 21 s

    """
  with_late_batch(() => {
    expect run_command("sessions main.log 1 --also late.log") == CommandResult { stdout: expected }
  })
}

test "ratings --also checks the schedule against the longest log" with scenarios {
  expected = """
    Reach needs 1 s (allowed gap: 30 s)

    Match (0 min 50 s)
    Region      Reach  Throughout  Average  Peak       At     Watched
    Everywhere      4           1     1.92     3  0:00:20  1 min 36 s
    North           2           1     1.02     2  0:00:20  0 min 51 s
    South           1           0     0.80     1  0:00:10  0 min 40 s
    East            1           0     0.10     1  0:00:45  0 min 05 s

    Trophy (0 min 30 s)
    Region      Reach  Throughout  Average  Peak       At     Watched
    Everywhere      3           1     1.40     3  0:01:10  0 min 42 s
    North           1           0     0.37     1  0:01:10  0 min 11 s
    South           1           0     0.03     1  0:01:10  0 min 01 s
    East            1           1     1.00     1  0:01:10  0 min 30 s

    """
  with_late_batch(() => {
    expect run_command("ratings main.log plan.csv --also late.log")
      == CommandResult { stdout: expected }

    write_file("long", "period,from,to\nTrophy,70,101\n")
    problem = `line 2: "to" is too late, since the event ends at 0:01:40`
    expect run_command("ratings late.log long --also main.log")
      == refusal(1, "can't use the schedule: {problem}")
  })
}

test "a late batch's new region comes last in --csv" with scenarios {
  with_late_batch(() => {
    expect run_command("count main.log --also late.log --csv out").exit_code == 0
    seconds = scenarios.read_file("out") else panic("it was just saved")
    expect seconds.starts_with("second,everywhere,North,South,East\n0,1,1,0,0\n")
    expect seconds.ends_with("\n99,1,0,0,1\n")

    expect run_command("ratings main.log plan.csv --also late.log --csv out").exit_code == 0
    rated = scenarios.read_file("out") else panic("it was just saved")
    expect rated.lines()[2..5] == [
      "Match,North,50,2,1,1.02,2,20,51",
      "Match,South,50,1,0,0.80,1,10,40",
      "Match,East,50,1,0,0.10,1,45,5",
    ]
  })
}

test "logs give the figures that their rows would, if they were converted together" with scenarios {
  set_time_limit(120s)
  var rng = random.new(each(0..8))
  names = ["Alps", "East", "North", "South", "West"]
  batches = List.filled_by(3, _ => {
    (seconds, own) = (4 + rng.below(12), List.filled_by(3, _ => names[rng.below(names.size)]))
    List
        .filled_by(1 + rng.below(25), _ => {
          "{rng.below(4)},{rng.below(2)},{own[rng.below(3)]},{rng.below(seconds)}"
        })
        .join(" ")
      + " 0,0,{own[0]},{seconds}"
  })

  with_tool(() => {
    for i, rows in batches { save_log("{i}", rows) }
    save_log("all", batches.join(" "))
    write_file("plan", "period,from,to\nA,0,5\nB,1,3\n")
    for command in ["count LOGS --window 1", "ratings LOGS plan", "sessions LOGS 0"] {
      expected = sorted_lines("{command.replace("LOGS", "all.log")} --gap 2")
      for logs in ["0.log --also 1.log --also 2.log", "2.log --also 0.log --also 1.log -j 3"] {
        expect sorted_lines("{command.replace("LOGS", logs)} --gap 2") == expected
      }
    }
  })
}

test "the order of the logs doesn't settle a tie between regions" with scenarios {
  logs = each("south.log --also east.log", "east.log --also south.log")
  with_tool(() => {
    // Viewer 1 tunes in from both at once, and viewer 2 watches for as long in each.
    save_log("south", "1,0,South,0 1,0,South,9 2,0,South,2")
    save_log("east", "1,1,East,0 2,1,East,6")
    write_file("plan", "period,from,to\nAll,0,10\n")
    expect run_command("sessions {logs} 1").stdout
      .ends_with("\nEast        0:00:00  0:00:09  0 min 10 s\n")
    expect run_command("ratings {logs} plan --csv out").exit_code == 0
    rated = scenarios.read_file("out") else panic("it was just saved")
    expect rated.lines()[2..].sorted()
      == ["All,East,10,2,1,1.10,2,6,11", "All,South,10,0,0,0.10,1,2,1"]
  })
}

test "the logs can have 256 regions in all, and no more" with scenarios {
  with_tool(() => {
    save_log("a", List.filled_by(255, i => "{i},0,r{i},0").join(" "))
    save_log("b", "300,0,r7,0 301,0,East,0")
    save_log("c", "302,0,West,0")
    expect run_command("count a.log --also b.log").stdout.starts_with("Peak audience  257 at")
    for command in ["count a.log", "sessions a.log 1", "ratings a.log plan"] {
      expect run_command("{command} --also b.log --also c.log")
        == refusal(1, "the logs have more than 256 regions in all")
    }
  })
}

test "a log that's refused is named as it was given, and there are no figures" with scenarios {
  command = each("count LOGS --csv out", "sessions LOGS 1", "ratings LOGS plan.csv --csv out")
  with_late_batch(() => {
    var flipped = sample_log()
    flipped[flipped.size - 1] ^= 1
    io.make_folders("d")
    write_file("d/flipped", flipped)
    write_file("short", sample_log()[..50])
    for (name, exit_code, problem) in [
      ("late.csv", 1, "can't use the log: it isn't a heartbeat log"),
      ("./short", 1, "can't use the log: it's cut short"),
      ("d/./flipped", 1, "can't use the log: it's damaged, since it doesn't match its checksum"),
      ("d/./x", 2, "no such file or folder"),
      ("d", 2, "it's a folder"),
    ] {
      for logs in ["main.log --also late.log --also {name}", "{name} --also late.log"] {
        expect run_command(command.replace("LOGS", logs))
          == refusal(exit_code, "\"{name}\": {problem}")
        expect scenarios.read_file("out") is none
      }
    }
  })
}

test "with --also, the warning names each old log" with scenarios {
  warning = "this log is an old one with no checksum, so it can't be fully checked"
  stderr = "audience: \"old\": {warning}\naudience: \"./older\": {warning}\n"
  with_tool(() => {
    for name in ["old", "older"] { write_file("./{name}", without_checksum("AUDLOG1\n")) }
    expect run_command("count old --also log --also ./older")
      == CommandResult { ..run_command("count log --also log --also log"), stderr }
  })
}

test "whatever fails, count --also saves the figures of all the logs or none" with scenarios {
  set_time_limit(120s)
  with_late_batch(() => {
    write_file("out", "old")
    check_all_or_nothing("count main.log --also late.log --csv out")
  })
}
