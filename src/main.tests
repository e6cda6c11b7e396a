// These tests run the real main on a simulated machine.
import server/scenarios {
  CommandResult, check_all_or_nothing, run_command, start_command, write_file,
}
import crc
import file_details
import random
import sim
import tasks
import ./heartbeat { Heartbeat }

pub fn with_tool(scene: fn()) {
  scenarios.run(main, autostart: false, () => {
    write_file("log", sample_log())
    write_file("plan", "period,from,to\nStart,0,20\n")
    scene()
  })
}

// Saves rows of viewer, device, region and second as NAME.csv, and converts that to NAME.log. The
// rows have spaces between them.
pub fn save_log(name: Str, rows: Str, options: Str = "") {
  write_file("{name}.csv", "viewer,device,region,second\n{rows.replace(" ", "\n")}\n")
  expect run_command("convert {name}.csv {name}.log {options}") == CommandResult {}
}

pub fn refusal(exit_code: Int, message: Str) -> CommandResult {
  CommandResult { exit_code, stderr: "audience: {message}\n" }
}

pub const cut_short =
  "this line has no ending, so the file may be cut short. If it's whole, add a line ending"

// What a command printed, and what it left in the file "out".
pub data Answer { outcome: CommandResult, saved: List<u8>? }

pub fn Answer.of(outcome: CommandResult) -> Answer {
  Answer { outcome, saved: scenarios.read_file_bytes("out") }
}

// Viewer 1 watches from 0 to 70 on two devices. Viewer 2 watches from 10 to 40, is silent for 31
// seconds, and is heard once more.
pub const beats = [
  (2, 0, 40, 1),
  (1, 1, 70, 1),
  (1, 0, 30, 0),
  (2, 0, 10, 1),
  (1, 0, 0, 0),
  (1, 1, 45, 1),
  (2, 0, 71, 1),
  (1, 1, 20, 1),
  (2, 0, 10, 1),
]

pub fn sample_log() -> List<u8> {
  var log = without_checksum("audsum2\n")
  log.put_le64(crc.crc64(0, log))
  log
}

pub fn without_checksum(first_line: Str) -> List<u8> {
  var log = concat([first_line, u64(9).le_bytes(), [72, 0, 0, 0, 11, 0, 0, 0], "North\nSouth"])
  for (viewer, device, second, region) in beats {
    log.put_le64(Heartbeat { viewer: u32(viewer), device, second, region }.word())
  }

  log
}

// Viewer 1 watches in South from 0 to 10, and in North from 40 to 50. Viewer 4 is silent for 11
// seconds.
pub const four_viewers =
  "3,0,South,30 1,0,South,0 2,0,North,25 1,1,North,50 4,0,North,71 2,0,North,5 "
    + "1,0,South,10 3,0,South,20 2,0,North,15 4,0,North,60 1,1,North,40 2,0,North,30 2,0,North,15"

const match_rows = "1,0,North,60 4,0,South,65 2,0,North,10 1,0,North,0 3,0,South,0 "
  + "1,1,South,40 2,1,South,79 1,0,North,119 3,0,North,104 5,0,North,40 "
  + "1,0,North,30 2,0,North,19 1,1,South,50 3,0,South,4 4,0,South,35 "
  + "1,0,North,90 2,1,South,60 3,0,North,100 1,0,North,30"

pub fn with_match(scene: fn()) {
  with_tool(() => {
    save_log("match", match_rows)
    write_file("plan", "period,from,to\nMatch,0,40\nBreak,0:00:40,0:01:00\nMatch,60,0:02:00\n")
    scene()
  })
}

const main_rows =
  "1,0,North,60 2,0,South,10 1,0,North,0 3,0,South,50 2,0,South,40 4,0,North,20 3,0,South,70"

const late_rows = "1,0,North,30 5,0,East,45 2,1,East,25 1,0,North,60 2,1,East,55 "
  + "5,0,East,75 4,0,North,51 5,0,East,99 1,0,North,80"

pub fn with_late_batch(scene: fn()) {
  with_tool(() => {
    save_log("main", main_rows)
    save_log("late", late_rows)
    write_file("plan.csv", "period,from,to\nMatch,0,50\nTrophy,70,100\n")
    scene()
  })
}

pub type Damage = flip | zero | repeat | swap | cut_out | cut_off | add_zeros | old_first_line

pub fn Damage.apply(self, edit log: List<u8>, edit rng: random.Rng) {
  size = 1 + rng.below(min(log.size, 1 << rng.below(8)))
  (at, other) = (rng.below(log.size - size + 1), rng.below(log.size - size + 1))
  match self {
    :flip => log[at] ^= u8(1) << rng.below(8)
    :zero => log[at..at + size].fill(0)
    :repeat => for i in 0..size { log[at + i] = log[other + i] }
    :swap => {
      (first, second) = (8 * rng.below(log.size / 8), 8 * rng.below(log.size / 8))
      for i in 1..=8 { log.swap(log.size - first - i, log.size - second - i) }
    }
    :cut_out => log.remove_range(at, at + size)
    :cut_off => log.truncate(log.size - size)
    :add_zeros => log.grow_by(size, 0)
    :old_first_line => log[..8].copy_from("AUDLOG1\n")
  }
}

// Runs the command, and writes over the file "in" just before its nth file operation. Returns none
// if it has fewer.
fn run_while_changing(command: Str, operation: Int, contents: [u8]) -> CommandResult? {
  (outcome, change) = sim.pause_at_file_operation(
    operation,
    1m,
    () => run_command(command),
    _ => {
      _ = tasks.sleep(1s)
      write_file("in", contents)
    },
  )

  change.map(_ => outcome)
}

test "convert doesn't mix the rows of a CSV with those that replace them" with scenarios {
  with_tool(() => {
    for operation in 1..100 {
      write_file("in", "viewer,device,region,second\n1,0,A,0\n1,0,A,30\n")
      replacement = "viewer,device,region,second\n2,0,A,0\n2,0,A,30\n"
      outcome = run_while_changing("convert in out", operation, replacement) else break
      if outcome.exit_code == 0 {
        expect run_command("count out").stdout.contains("Viewers        1\n")
      } else {
        expect outcome == refusal(2, "\"in\": it has changed since it was read")
      }
    }
  })
}

test "a command answers for one version of a file that changes, or not at all" with scenarios {
  set_time_limit(120s)
  command = each(
    "count in --csv out",
    "count in --also log --csv out",
    "count log --also in --also in --csv out",
    "sessions in 1",
    "convert in out",
    "convert in link",
  )
  heartbeats_after = each(2, 3, 4)
  with_tool(() => {
    file_details.make_symlink("out", "link")
    versions = [(1, 3), (2, heartbeats_after)].map(((viewer, heartbeats)) => {
      save_log("version", List.filled_by(heartbeats, i => "{viewer},0,A,{20 * i}").join(" "))
      input = if command.starts_with("convert") { "version.csv" } else { "version.log" }
      scenarios.read_file_bytes(input) else panic("it was just saved")
    })

    answers = versions.map(version => {
      write_file("in", version)
      write_file("out", "old")
      Answer.of(run_command(command))
    })

    for operation in 1..100 {
      write_file("in", versions[0])
      write_file("out", "old")
      outcome = run_while_changing(command, operation, versions[1]) else return
      if outcome.exit_code is 1 | 2 {
        expect not outcome.stderr.contains("damaged")
        expect outcome.stdout == "" and scenarios.read_file("out") == "old"
      } else {
        expect answers.has(Answer.of(outcome))
      }
    }

    panic("some operations were left out")
  })
}

test "an old log gives the same figures, and one line of warning" with scenarios {
  stderr = "audience: this log is an old one with no checksum, so it can't be fully checked\n"
  with_tool(() => {
    write_file("old", without_checksum("AUDLOG1\n"))
    expect run_command("count old --csv a")
      == CommandResult { ..run_command("count log --csv b"), stderr }
    expect scenarios.read_file("a") == scenarios.read_file("b")
    expect run_command("sessions old 1")
      == CommandResult { ..run_command("sessions log 1"), stderr }
    expect run_command("ratings old plan")
      == CommandResult { ..run_command("ratings log plan"), stderr }
  })
}

const damaged = refusal(1, "can't use the log: it's damaged, since it doesn't match its checksum")

test "a log whose second half is zeros, or a copy of its first, is refused" with scenarios {
  with_tool(() => {
    expect run_command("generate a -n 1000") == CommandResult {}
    log = scenarios.read_file_bytes("a") else panic("it was just saved")
    start = log[..log.size - 4000]
    for end in [List.filled(4000, u8(0)), copy start.last_items(4000)] {
      write_file("a", start + end)
      expect run_command("count a") == damaged
    }
  })
}

test "any damage to a new log gets an error, and no figure" with scenarios {
  set_time_limit(120s)
  saving = each("generate new -n 20", "convert in.csv new", "convert in.csv link")
  command = each("count new --csv out", "sessions new 1", "ratings new plan --csv out")
  with_tool(() => {
    write_file("in.csv", "viewer,device,region,second\n1,0,B,0\n1,0,B,30\n2,1,A,200\n3,0,B,7\n")
    file_details.make_symlink("new", "link")
    expect run_command(saving) == CommandResult {}
    expect run_command(command) is CommandResult { exit_code: 0, stderr: "", .. }
    whole = scenarios.read_file_bytes("new") else panic("it was just saved")
    write_file("out", "old")

    var rng = random.new(1)
    for turn in 0..12 * Damage.all.size {
      var log = copy whole
      Damage.all[turn % Damage.all.size].apply(edit log, edit rng)
      if log == whole { continue }
      write_file("new", log)
      outcome = run_command(command)
      expect outcome.exit_code == 1 and outcome.stdout == ""
      expect outcome.stderr.starts_with("audience: can't use the log: ")
      expect scenarios.read_file("out") == "old"
    }
  })
}

test "ratings answers for one version of a schedule that changes, or not at all" with scenarios {
  set_time_limit(120s)
  versions = ["period,from,to\nA,0,20\n", "period,from,to\nB,5,30\nB,40,50\n"]
  with_tool(() => {
    var answers: List<CommandResult> = [refusal(2, "\"in\": it has changed since it was read")]
    for version in versions {
      write_file("in", version)
      answers.push(run_command("ratings log in"))
    }

    for operation in 1..100 {
      write_file("in", versions[0])
      outcome = run_while_changing("ratings log in", operation, versions[1]) else return
      expect answers.has(outcome)
    }

    panic("some operations were left out")
  })
}
