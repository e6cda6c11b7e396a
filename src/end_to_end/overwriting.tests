// What `--csv` won't replace, which is an input or any log.
import file_details
import random
import server/scenarios { run_command, write_file }
import /src/main {
  Answer, Damage, refusal, sample_log, with_late_batch, with_match, with_tool, without_checksum,
}

const overwrites_log = refusal(2, "--csv would overwrite a heartbeat log")

test "--csv never replaces the log" with scenarios {
  with_tool(() => {
    expect run_command("count log --csv ./log")
      == refusal(2, "the output would overwrite the input")
    expect scenarios.read_file_bytes("log") == sample_log()
  })
}

test "ratings --csv never replaces either input" with scenarios {
  input = each("match.log", "plan")
  with_match(() => {
    before = scenarios.read_file_bytes(input)
    file_details.make_symlink("match.log", "to_match.log")
    file_details.make_symlink("plan", "to_plan")
    for output in ["./{input}", "to_{input}"] {
      expect run_command("ratings match.log plan --csv {output}")
        == refusal(2, "the output would overwrite the input")
    }

    expect scenarios.read_file_bytes(input) == before
  })
}

test "--csv never replaces any of the logs" with scenarios {
  command = each("count main.log", "ratings main.log plan.csv")
  input = each("main.log", "log", "late.log")
  with_late_batch(() => {
    before = scenarios.read_file_bytes(input)
    file_details.make_symlink("main.log", "to_main.log")
    file_details.make_symlink("log", "to_log")
    file_details.make_symlink("late.log", "to_late.log")
    for output in ["./{input}", "to_{input}"] {
      expect run_command("{command} --also log --also late.log --csv {output}")
        == refusal(2, "\"{input}\": the output would overwrite the input")
    }

    expect scenarios.read_file_bytes(input) == before
  })
}

test "--csv, typed for --also, doesn't replace that log" with scenarios {
  command = each("count main.log", "ratings main.log plan")
  with_late_batch(() => {
    before = scenarios.read_file_bytes("late.log")
    expect run_command("{command} --csv late.log") == overwrites_log
    expect scenarios.read_file_bytes("late.log") == before
  })
}

test "--csv replaces a file just if it doesn't begin as a log does" with scenarios {
  set_time_limit(120s)
  command = each("count log", "count log --also log", "ratings log plan")
  output = each("out", "link")
  var files: List<List<u8>> = [[], concat(["second,everywhere\n"])], rng = random.new(1)
  for whole in [sample_log(), without_checksum("AUDLOG1\n")] {
    files.extend([whole, copy whole[..7], copy whole[..8], concat(["\n", whole])])
    for turn in 0..3 * Damage.all.size {
      var log = copy whole
      Damage.all[turn % Damage.all.size].apply(edit log, edit rng)
      files.push(log)
    }
  }

  with_tool(() => {
    file_details.make_symlink("out", "link")
    replaced = Answer.of(run_command("{command} --csv out"))
    expect replaced.outcome.exit_code == 0
    for file in files {
      write_file("out", file)
      is_log = file.starts_with("audsum2\n") or file.starts_with("AUDLOG1\n")
      expect Answer.of(run_command("{command} --csv {output}"))
        == if is_log { Answer { outcome: overwrites_log, saved: file } } else { replaced }
    }
  })
}
