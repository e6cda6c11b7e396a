// The command line. Everything that it computes is in the other modules.
import cli
import cores
import io
import system
import ./championship { Championship, Heartbeats }
import ./csv_log
import ./event { Allowed, Event }
import ./figures { Window }
import ./heartbeat { Viewer, Word, max_regions, viewer_of }
import ./importer
import ./joint { Joint }
import ./log_file
import ./ratings
import ./reach { Least }
import ./report
import ./schedule
import ./sessions { Gap }
import ./shards { Shards }
import ./sweep
import ./turns { Threads }

const default_gap = 30

// Turns a live event's shuffled player heartbeats into exact second-by-second audiences.
data Options {
  threads: Threads?,  // use at most this many threads, in place of one for each core
  command: Command,
}

Options is cli.Cli { threads as "-j --threads N", command as "COMMAND" }

type Command =
  | count(log: cli.File, Count)  // report a log's peaks, minutes watched and drop-offs
  | ratings(log: cli.File, schedule: cli.File, Rate)  // rate each period in CSV of period, from, to
  | sessions(log: cli.File, viewer: Viewer, History)  // show how one viewer is counted
  | generate(log: cli.File, MadeUp)  // save a made-up championship final as a log
  | convert(csv: cli.File, log: cli.File)  // save CSV of viewer, device, region and second as a log

data Count {
  gap: Gap = default_gap,  // the longest silence within a session
  window: Window = 60,     // the time over which a drop-off is measured
  drops: Size = 3,         // how many drop-offs to list for each region
  csv: cli.File?,          // save the audience of every second and region here
}

Count is cli.Cli {
  gap as "--gap SECONDS", window as "--window SECONDS", drops as "--drops N", csv as "--csv FILE"
}

data Rate {
  gap: Gap = default_gap,  // the longest silence within a session
  least: Least = 1,        // how much of a period a viewer has to watch to be in its reach
  csv: cli.File?,          // save the figures of every period and region here
}

Rate is cli.Cli {
  gap as "--gap SECONDS", least as "--least SECONDS", csv as "--csv FILE"
}

data History {
  gap: Gap = default_gap,  // the longest silence within a session
}

History is cli.Cli { gap as "--gap SECONDS" }

data MadeUp {
  heartbeats: Heartbeats = 10_000_000,  // how many heartbeats to make up
  seed: Int = 1,                        // chooses the viewers and what they do
  order: Int = 1,                       // chooses how the same heartbeats are shuffled
}

MadeUp is cli.Cli { heartbeats as "-n --heartbeats N" }

fn generate(log: Path, options: MadeUp) {
  crowd = Championship.new(options.heartbeats, options.seed, options.order)
  log_file.save(log, championship.the_final, options.heartbeats, block => crowd.words_in(block))
}

fn convert(csv: Path, log: Path) {
  protect_input(csv, log)
  csv_log.convert(csv, log)
}

// Reads a log on all cores, and warns if it can't be checked for damage.
fn load<S: Copy + Owned>(
  log: Path,
  start: pure fn(Event, [Word]) -> S,
  add: pure fn(edit S, Allowed),
) -> (Joint, List<S>) {
  log_file.Loaded { joint, parts, unchecked } = log_file.load([log], cores.count(), start, add)
  if not unchecked.is_empty() {
    Log.line("audience: this log is an old one with no checksum, so it can't be fully checked")
  }

  (joint, parts)
}

fn load_shards(log: Path) -> (Joint, List<Shards>) {
  load(log, (event, sample) => Shards.new(event, sample), (edit shards, piece) => shards.add(piece))
}

fn count(log: Path, options: Count) {
  csv = options.csv?.path()
  if csv is some(output) { protect_input(log, output) }
  (joint, parts) = load_shards(log)

  audience = sweep.measure(joint.event, parts, options.gap, cores.count())
  if csv is some(output) {
    io.save_or_print(output, add => report.write_csv(joint, audience, add))
  }

  choices = report.Choices { gap: options.gap, window: options.window, drops: options.drops }
  io.with_stdout(add => add(report.summary(joint, audience, choices)))
}

fn rate(log: Path, schedule_file: Path, options: Rate) {
  csv = options.csv?.path()
  if csv is some(output) {
    protect_input(log, output)
    protect_input(schedule_file, output)
  }

  // The log comes first, since a damaged one could be wrong about when the event ends.
  (joint, parts) = load_shards(log)
  periods = schedule.read(schedule_file, joint.event.seconds)

  rated = ratings.measure(joint.event, parts, options.gap, cores.count(), periods, options.least)
  if csv is some(output) {
    io.save_or_print(output, add => report.write_ratings_csv(joint, periods, rated, add))
  }

  io.with_stdout(add => {
    report.write_ratings(joint, periods, rated, options.least, options.gap, add)
  })
}

fn show_sessions(log: Path, viewer: Viewer, gap: Gap) {
  (joint, parts) = load(
    log,
    (_, _) => List<Word>(),
    (edit own, piece) => {
      own.extend(piece.words.filter(word => viewer_of(word) == viewer))
    },
  )

  io.with_stdout(add => add(report.viewer_history(joint.event, parts.flatten().sorted(), gap)))
}

type WouldOverwrite {}

fn protect_input(input: Path, output: Path) {
  if io.is_same_file(input, output) { fail WouldOverwrite {} }
}

fn run(command: Command) {
  match command {
    :count(log, options) => count(log.path(), options)
    :ratings(log, schedule_file, options) => rate(log.path(), schedule_file.path(), options)
    :sessions(log, viewer, options) => show_sessions(log.path(), viewer, options.gap)
    :generate(log, options) => generate(log.path(), options)
    :convert(csv, log) => convert(csv.path(), log.path())
  }
}

fn main() -> u8 {
  options = cli.read<Options>("audience") catch e { return cli.report(e) }
  if options.threads is some(threads) { cores.at_most(threads) }
  cores.use_huge_pages()

  run(options.command) catch e {
    return match e {
      log_file.BadLog(bad) => refuse("can't use the log: {bad.reason}")
      log_file.TooManyRegions(_) => refuse("the logs have more than {max_regions} regions in all")
      importer.BadCsv(reason) => refuse("can't use the CSV: {reason}")
      schedule.BadSchedule(reason) => refuse("can't use the schedule: {reason}")
      WouldOverwrite(_) => io.report(2, "audience: the output would overwrite the input")
      io.Error(reason) => io.report(2, "audience: {reason}")
    }
  }

  0
}

fn refuse(message: Str) -> u8 { io.report(1, "audience: {system.unquoted_line(message)}") }
