// The command line: its options, the steps of each command, and the messages and exit codes. Each
// step is carried out by another module.
import cli
import cores
import io
import system
import ./championship { Championship, Heartbeats }
import ./csv_input
import ./csv_log
import ./event { Allowed, Event, Length }
import ./figures { Window }
import ./given_logs { GivenLogs }
import ./heartbeat { Viewer, Word, max_regions, viewer_of }
import ./joint { Joint }
import ./log_loader
import ./log_reader { BadLog }
import ./log_writer
import ./outputs { CsvOutput, WouldOverwriteInput }
import ./ratings
import ./reach { Least }
import ./report
import ./schedule
import ./sessions { Gap }
import ./shards { Shards }
import ./sweep
import ./turns { Threads }

const default_gap = 30

// Turns a live event's shuffled player heartbeats into exact second-by-second audiences.
data Options {
  threads: Threads?,  // use at most this many threads, in place of one for each core
  command: Command,
}

Options is cli.Cli { threads as "-j --threads N", command as "COMMAND" }

type Command =
  | count(log: cli.File, Count)  // report a log's peaks, minutes watched and drop-offs
  | ratings(log: cli.File, schedule: cli.File, Rate)  // rate each period in CSV of period, from, to
  | sessions(log: cli.File, viewer: Viewer, History)  // show how one viewer is counted
  | generate(log: cli.File, MadeUp)  // save a made-up championship final as a log
  // save CSV of viewer, device, region and second as a log
  | convert(csv: cli.File, log: cli.File, Convert)

data Count {
  gap: Gap = default_gap,  // the longest silence within a session
  window: Window = 60,     // the time over which a drop-off is measured
  drops: Size = 3,         // how many drop-offs to list for each region
  csv: cli.File?,          // save the audience of every second and region here
  also: List<cli.File>,    // count this log's heartbeats too
}

Count is cli.Cli {
  gap as "--gap SECONDS",
  window as "--window SECONDS",
  drops as "--drops N",
  csv as "--csv FILE",
  also as "--also LOG"
}

data Rate {
  gap: Gap = default_gap,  // the longest silence within a session
  least: Least = 1,        // how much of a period a viewer has to watch to be in its reach
  csv: cli.File?,          // save the figures of every period and region here
  also: List<cli.File>,    // count this log's heartbeats too
}

Rate is cli.Cli {
  gap as "--gap SECONDS", least as "--least SECONDS", csv as "--csv FILE", also as "--also LOG"
}

data History {
  gap: Gap = default_gap,  // the longest silence within a session
  also: List<cli.File>,    // count this log's heartbeats too
}

History is cli.Cli { gap as "--gap SECONDS", also as "--also LOG" }

data MadeUp {
  heartbeats: Heartbeats = 10_000_000,  // how many heartbeats to make up
  seed: Int = 1,                        // chooses the viewers and what they do
  order: Int = 1,                       // chooses how the same heartbeats are shuffled
}

MadeUp is cli.Cli { heartbeats as "-n --heartbeats N" }

data Convert {
  seconds: Length?,  // how long the event lasts, if it doesn't end at its last heartbeat
}

Convert is cli.Cli { seconds as "--seconds N" }

fn generate(log: Path, options: MadeUp) {
  final = Championship.new(options.heartbeats, options.seed, options.order)
  log_writer.save(log, championship.the_final, options.heartbeats, block => final.words_in(block))
}

fn convert(csv: Path, log: Path, options: Convert) {
  outputs.protect_inputs([csv], log)
  csv_log.convert(csv, log, options.seconds)
}

// Reads the logs on all cores, and warns of each that can't be checked for damage.
fn load<S: Copy + Owned>(
  logs: GivenLogs,
  start: pure fn(Event, [Word]) -> S,
  add: pure fn(edit S, Allowed),
) -> (Joint, List<S>) {
  log_loader.Loaded { joint, parts, unchecked } =
    log_loader.load(logs.paths(), cores.count(), start, add)
  for path in unchecked {
    warning = "this log is an old one with no checksum, so it can't be fully checked"
    Log.line("audience: {system.unquoted_line(logs.about(path, warning))}")
  }

  (joint, parts)
}

fn load_shards(logs: GivenLogs) -> (Joint, List<Shards>) {
  load(
    logs,
    (event, sample) => Shards.new(event, sample),
    (edit shards, piece) => shards.add(piece),
  )
}

fn count(logs: GivenLogs, options: Count) {
  csv = CsvOutput.new(options.csv?.path(), inputs: logs.paths())
  (joint, parts) = load_shards(logs)

  audience = sweep.measure(joint.event, parts, options.gap, cores.count())
  csv.save(add => report.write_seconds_csv(joint, audience, add))

  choices = report.Choices { gap: options.gap, window: options.window, drops: options.drops }
  io.with_stdout(add => add(report.summary(joint, audience, choices)))
}

fn rate(logs: GivenLogs, schedule_file: Path, options: Rate) {
  csv = CsvOutput.new(options.csv?.path(), inputs: logs.paths() + [schedule_file])

  // The logs come first, since a damaged one could be wrong about when the event ends.
  (joint, parts) = load_shards(logs)
  periods = schedule.read(schedule_file, joint.event.seconds)

  rated = ratings.measure(joint.event, parts, options.gap, cores.count(), periods, options.least)
  csv.save(add => report.write_ratings_csv(joint, periods, rated, add))

  io.with_stdout(add => {
    report.write_ratings(joint, periods, rated, options.least, options.gap, add)
  })
}

fn show_sessions(logs: GivenLogs, viewer: Viewer, gap: Gap) {
  (joint, parts) = load(
    logs,
    (_, _) => List<Word>(),
    (edit own, piece) => {
      own.extend(piece.words.filter(word => viewer_of(word) == viewer))
    },
  )

  io.with_stdout(add => add(report.viewer_history(joint.event, parts.flatten().sorted(), gap)))
}

data Refusal { message: Text, exit_code: u8 }

// Runs a command that reads logs. A failure that's about one of several names it as it was given.
fn with_logs<E>(
  first: cli.File,
  also: [cli.File],
  command: fn(GivenLogs) fails E | BadLog | WouldOverwriteInput | io.Error,
) {
  logs = GivenLogs.new(first, also)
  command(logs) catch e {
    match e {
      BadLog(bad) => {
        message = logs.about(bad.path, "can't use the log: {bad.reason}")
        fail Refusal { message, exit_code: 1 }
      }
      WouldOverwriteInput(input) => fail Refusal {
        message: logs.about(input.path, input.text()),
        exit_code: 2,
      }
      io.Error(reason) => fail io.Error {
        ..reason,
        path: logs.name_of(reason.path) else reason.path,
      }
      else => fail e
    }
  }
}

fn run(command: Command) {
  match command {
    :count(log, options) => with_logs(log, options.also, logs => count(logs, options))
    :ratings(log, schedule_file, options) =>
      with_logs(log, options.also, logs => rate(logs, schedule_file.path(), options))
    :sessions(log, viewer, options) =>
      with_logs(log, options.also, logs => show_sessions(logs, viewer, options.gap))
    :generate(log, options) => generate(log.path(), options)
    :convert(csv, log, options) => convert(csv.path(), log.path(), options)
  }
}

fn main() -> u8 {
  options = cli.read<Options>("audience") catch e { return cli.report(e) }
  if options.threads is some(threads) { cores.at_most(threads) }
  cores.use_huge_pages()

  run(options.command) catch e {
    return match e {
      Refusal(refusal) => refuse(refusal.message, refusal.exit_code)
      log_loader.TooManyRegions(_) => refuse("the logs have more than {max_regions} regions in all")
      csv_input.BadCsv(reason) => refuse("can't use the CSV: {reason}")
      schedule.BadSchedule(bad) => refuse("can't use the schedule: {bad.reason}")
      WouldOverwriteInput(input) => refuse(input.text(), exit_code: 2)
      outputs.WouldOverwriteLog(_) => refuse("--csv would overwrite a heartbeat log", exit_code: 2)
      io.Error(reason) => io.report(2, "audience: {reason}")
    }
  }

  0
}

fn refuse(message: Str, exit_code: u8 = 1) -> u8 {
  io.report(exit_code, "audience: {system.unquoted_line(message)}")
}
