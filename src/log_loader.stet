// Reads one log or several on all cores, and checks each against its checksum.
import io
import ./event { Allowed, Event }
import ./heartbeat { Word }
import ./joint { Joint, Renumbering }
import ./log_format { Block, blocks, default_block_size, word_size }
import ./log_reader { BadLog, OpenLog }
import ./log_sample
import ./turns { Threads }

// `parts` has each thread's state, and `unchecked` has the paths of the logs with no checksum.
pub data Loaded<S> { joint: Joint, parts: List<S>, unchecked: List<Text> }

pub type TooManyRegions {}

// Reads logs on several threads, as if they were one. Every heartbeat is passed to `add` on one of
// them, with the joint event's number for its region, and only if its own log's event allows it.
// `start` gets a sample of them, from all through the logs, which hasn't been checked or
// renumbered. Each checksum is worked out from the very bytes that those heartbeats came from.
pub fn load<S: Copy + Owned>(
  paths: [Path],
  threads: Threads,
  start: pure fn(Event, [Word]) -> S,
  add: pure fn(edit S, Allowed),
  block_size: Size = default_block_size,
) -> Loaded<S> {
  require not paths.is_empty(), block_size > 0

  files = paths.map(path => io.open(path))
  read_logs(files, threads, start, add, block_size) catch TooManyRegions(failure) {
    // Damage can change a region's name, so only sound logs are said to have too many.
    for log in 0..files.size {
      _ = read_logs(files[log..log + 1], threads, (_, _) => 0, (edit _, _) => {}, block_size)
    }

    fail failure
  }
}

fn read_logs<S: Copy + Owned>(
  files: [io.File],
  threads: Threads,
  start: pure fn(Event, [Word]) -> S,
  add: pure fn(edit S, Allowed),
  block_size: Size,
) -> Loaded<S> {
  (loaded, damaged) = fail_if_any_changed(files, () => {
    logs = files.map(file => OpenLog.of(file))
    joint = Joint.of(logs.map(log => log.header.event)) else fail TooManyRegions {}
    sample = log_sample.read(logs)
    members = logs.map(log => Member.of(log, joint.event))
    workers = read_blocks(members, threads, block_size, () => start(joint.event, sample), add)

    mismatched = damaged_paths(logs, workers)
    unchecked = logs.filter(log => not log.header.has_checksum).map(log => log.file.name)
    var parts = List<S>()
    for worker in take workers { parts.push(take worker.state) }
    (Loaded { joint, parts, unchecked }, mismatched)
  })

  // This comes last, so that a log that was only being replaced isn't called damaged.
  if damaged.first() is some(path) { fail BadLog { path, reason: :damaged } }
  loaded
}

fn fail_if_any_changed<T: Owned, E>(files: [io.File], read: fn() -> T fails E | io.Error) -> T
    fails E | io.Error {
  first = files.first() else return read()
  first.fail_if_changed(() => fail_if_any_changed(files[1..], read))
}

// One of the logs that are read together.
type Member { log: OpenLog, renumbering: Renumbering }

fn Member.of(log: OpenLog, joint: Event) -> Member {
  Member { log, renumbering: Renumbering.new(log.header.event, joint) }
}

// What one thread keeps. `shares` has its blocks' share of each log's checksum.
type Worker<S> { state: S, buffer: List<u8>, shares: List<u64> }

// Shares out the blocks of all the logs from one queue, so that no thread waits for a log to end.
fn read_blocks<S: Copy + Owned>(
  members: [Member],
  threads: Threads,
  block_size: Size,
  start: pure fn() -> S,
  add: pure fn(edit S, Allowed),
) -> List<Worker<S>> {
  jobs = jobs_for(members, block_size)
  buffer_size = word_size * min(block_size, jobs.sum(job => job.block.size))
  turns.share(
    jobs.size,
    threads,
    () => Worker<S> {
      state: start(),
      buffer: List.filled(buffer_size, u8(0)),
      shares: List.filled(members.size, u64(0)),
    },
    (edit worker, number) => worker.run(jobs[number], members, add),
  )
}

// A block to read, and the position of the member that has it.
data Job { member: Size, block: Block }

fn jobs_for(members: [Member], block_size: Size) -> List<Job> {
  var jobs = List<Job>()
  for position, member in members {
    for block in blocks(member.log.header.heartbeats, block_size) {
      jobs.push(Job { member: position, block })
    }
  }

  jobs
}

fn Worker.run(edit self, job: Job, members: [Member], add: pure fn(edit S, Allowed)) {
  Member { log, renumbering } = members[job.member]
  share = log.read_block(job.block, renumbering, edit @buffer, piece => add(edit @state, piece))
  @shares[job.member] ^= share
}

// Returns the paths of the logs whose checksums don't match what the workers read.
fn damaged_paths<S>(logs: [OpenLog], workers: [Worker<S>]) -> List<Text> {
  var paths = List<Text>()
  for position, log in logs {
    var sum = log.header.share
    for worker in workers { sum ^= worker.shares[position] }
    if log.header.has_checksum and log.read_checksum() != sum { paths.push(log.file.name) }
  }

  paths
}
