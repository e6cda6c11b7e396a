// What `generate` saves.
import server/scenarios { CommandResult, check_all_or_nothing, run_command }
import /src/main { with_tool }

test "generate saves a log whose figures don't depend on its order" with scenarios {
  with_tool(() => {
    expect run_command("generate a -n 3000") == CommandResult {}
    expect run_command("generate b -n 3000 --order 2") == CommandResult {}
    expect scenarios.read_file_bytes("a") != scenarios.read_file_bytes("b")
    expect run_command("count a").stdout.contains("Heartbeats     3,000 ")
    expect run_command("count a") == run_command("count b")
  })
}

test "whatever fails, generate leaves the old log or the new one" with scenarios {
  set_time_limit(120s)
  with_tool(() => check_all_or_nothing("generate log -n 5", reads: ["count log"]))
}
