// What the commands do with a damaged log, and with an old one that has no checksum.
import file_details
import random
import server/scenarios { CommandResult, run_command, write_file }
import /src/main { Damage, refusal, with_tool, without_checksum }

const damaged = refusal(1, "can't use the log: it's damaged, since it doesn't match its checksum")

test "a log whose second half is zeros, or a copy of its first, is refused" with scenarios {
  with_tool(() => {
    expect run_command("generate a -n 1000") == CommandResult {}
    log = scenarios.read_file_bytes("a") else panic("it was just saved")
    start = log[..log.size - 4000]
    for end in [List.filled(4000, u8(0)), copy start.last_items(4000)] {
      write_file("a", start + end)
      expect run_command("count a") == damaged
    }
  })
}

test "any damage to a new log gets an error, and no figure" with scenarios {
  set_time_limit(120s)
  saving = each("generate new -n 20", "convert in.csv new", "convert in.csv link")
  command = each("count new --csv out", "sessions new 1", "ratings new plan --csv out")
  with_tool(() => {
    write_file("in.csv", "viewer,device,region,second\n1,0,B,0\n1,0,B,30\n2,1,A,200\n3,0,B,7\n")
    file_details.make_symlink("new", "link")
    expect run_command(saving) == CommandResult {}
    expect run_command(command) is CommandResult { exit_code: 0, stderr: "", .. }
    whole = scenarios.read_file_bytes("new") else panic("it was just saved")
    write_file("out", "old")

    var rng = random.new(1)
    for turn in 0..12 * Damage.all.size {
      var log = copy whole
      Damage.all[turn % Damage.all.size].apply(edit log, edit rng)
      if log == whole { continue }
      write_file("new", log)
      outcome = run_command(command)
      expect outcome.exit_code == 1 and outcome.stdout == ""
      expect outcome.stderr.starts_with("audience: can't use the log: ")
      expect scenarios.read_file("out") == "old"
    }
  })
}

test "an old log gives the same figures, and one line of warning" with scenarios {
  stderr = "audience: this log is an old one with no checksum, so it can't be fully checked\n"
  with_tool(() => {
    write_file("old", without_checksum("AUDLOG1\n"))
    expect run_command("count old --csv a")
      == CommandResult { ..run_command("count log --csv b"), stderr }
    expect scenarios.read_file("a") == scenarios.read_file("b")
    expect run_command("sessions old 1")
      == CommandResult { ..run_command("sessions log 1"), stderr }
    expect run_command("ratings old plan")
      == CommandResult { ..run_command("ratings log plan"), stderr }
  })
}
