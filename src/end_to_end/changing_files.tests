// What the commands do if an input changes while they read it.
import file_details
import sim
import tasks
import server/scenarios { CommandResult, run_command, write_file }
import /src/main { Answer, refusal, save_log, with_tool }

// Runs the command, and writes over the file "in" just before its nth file operation. Returns none
// if it has fewer.
fn run_while_changing(command: Str, operation: Int, contents: [u8]) -> CommandResult? {
  (outcome, change) = sim.pause_at_file_operation(
    operation,
    1m,
    () => run_command(command),
    _ => {
      _ = tasks.sleep(1s)
      write_file("in", contents)
    },
  )

  change.map(_ => outcome)
}

test "a command answers for one version of a file that changes, or not at all" with scenarios {
  set_time_limit(120s)
  command = each(
    "count in --csv out",
    "count in --also log --csv out",
    "count log --also in --also in --csv out",
    "sessions in 1",
    "convert in out",
    "convert in link",
  )
  heartbeats_after = each(2, 3, 4)
  with_tool(() => {
    file_details.make_symlink("out", "link")
    versions = [(1, 3), (2, heartbeats_after)].map(((viewer, heartbeats)) => {
      save_log("version", List.filled_by(heartbeats, i => "{viewer},0,A,{20 * i}").join(" "))
      input = if command.starts_with("convert") { "version.csv" } else { "version.log" }
      scenarios.read_file_bytes(input) else panic("it was just saved")
    })

    answers = versions.map(version => {
      write_file("in", version)
      write_file("out", "old")
      Answer.of(run_command(command))
    })

    for operation in 1..100 {
      write_file("in", versions[0])
      write_file("out", "old")
      outcome = run_while_changing(command, operation, versions[1]) else return
      if outcome.exit_code is 1 | 2 {
        expect not outcome.stderr.contains("damaged")
        expect outcome.stdout == "" and scenarios.read_file("out") == "old"
      } else {
        expect answers.has(Answer.of(outcome))
      }
    }

    panic("some operations were left out")
  })
}

test "convert doesn't mix the rows of a CSV with those that replace them" with scenarios {
  with_tool(() => {
    for operation in 1..100 {
      write_file("in", "viewer,device,region,second\n1,0,A,0\n1,0,A,30\n")
      replacement = "viewer,device,region,second\n2,0,A,0\n2,0,A,30\n"
      outcome = run_while_changing("convert in out", operation, replacement) else break
      if outcome.exit_code == 0 {
        expect run_command("count out").stdout.contains("Viewers        1\n")
      } else {
        expect outcome == refusal(2, "\"in\": it has changed since it was read")
      }
    }
  })
}

test "ratings answers for one version of a schedule that changes, or not at all" with scenarios {
  set_time_limit(120s)
  versions = ["period,from,to\nA,0,20\n", "period,from,to\nB,5,30\nB,40,50\n"]
  with_tool(() => {
    var answers: List<CommandResult> = [refusal(2, "\"in\": it has changed since it was read")]
    for version in versions {
      write_file("in", version)
      answers.push(run_command("ratings log in"))
    }

    for operation in 1..100 {
      write_file("in", versions[0])
      outcome = run_while_changing("ratings log in", operation, versions[1]) else return
      expect answers.has(outcome)
    }

    panic("some operations were left out")
  })
}
