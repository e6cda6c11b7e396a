// What `sessions` shows, for one log.
import server/scenarios { CommandResult, run_command }
import /src/main { four_viewers, save_log, with_tool }

test "sessions shows one viewer's sessions, and where they count" with scenarios {
  expected = """
    Session on  Region    First     Last  Heartbeats
    device 0    North   0:00:00  0:00:30           2
    device 1    South   0:00:20  0:01:10           3

    Counted in    First     Last     Watched
    North       0:00:00  0:01:10  1 min 11 s

    """
  with_tool(() => {
    expect run_command("sessions log 1") == CommandResult { stdout: expected }
    expect run_command("sessions log 2").stdout.ends_with("0:01:11  0:01:11  0 min 01 s\n")
    expect run_command("sessions log 2 --gap 31").stdout.ends_with("0:00:10  0:01:11  1 min 02 s\n")
    expect run_command("sessions log 3")
      == CommandResult { stdout: "That viewer has no heartbeats\n" }
  })
}

test "sessions says so if a converted log doesn't have the viewer" with scenarios {
  with_tool(() => {
    save_log("own", four_viewers)
    expect run_command("sessions own.log 9")
      == CommandResult { stdout: "That viewer has no heartbeats\n" }
  })
}
