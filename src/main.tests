// What the tests in src/end_to_end/ share. They run the real main on a simulated machine.
import crc
import random
import server/scenarios { CommandResult, run_command, write_file }
import ./heartbeat { Heartbeat }

// The machine starts with the sample log in the file "log", and a schedule in "plan".
pub fn with_tool(scene: fn()) {
  scenarios.run(main, autostart: false, () => {
    write_file("log", sample_log())
    write_file("plan", "period,from,to\nStart,0,20\n")
    scene()
  })
}

// Saves rows of viewer, device, region and second as NAME.csv, and converts that to NAME.log. The
// rows have spaces between them.
pub fn save_log(name: Str, rows: Str, options: Str = "") {
  write_file("{name}.csv", "viewer,device,region,second\n{rows.replace(" ", "\n")}\n")
  expect run_command("convert {name}.csv {name}.log {options}") == CommandResult {}
}

pub fn refusal(exit_code: Int, message: Str) -> CommandResult {
  CommandResult { exit_code, stderr: "audience: {message}\n" }
}

pub const cut_short =
  "this line has no ending, so the file may be cut short. If it's whole, add a line ending"

// What a command printed, and what it left in the file "out".
pub data Answer { outcome: CommandResult, saved: List<u8>? }

pub fn Answer.of(outcome: CommandResult) -> Answer {
  Answer { outcome, saved: scenarios.read_file_bytes("out") }
}

// Viewer 1 watches from 0 to 70 on two devices. Viewer 2 watches from 10 to 40, is silent for 31
// seconds, and is heard once more.
pub const beats = [
  (2, 0, 40, 1),
  (1, 1, 70, 1),
  (1, 0, 30, 0),
  (2, 0, 10, 1),
  (1, 0, 0, 0),
  (1, 1, 45, 1),
  (2, 0, 71, 1),
  (1, 1, 20, 1),
  (2, 0, 10, 1),
]

pub fn sample_log() -> List<u8> {
  var log = without_checksum("audsum2\n")
  log.put_le64(crc.crc64(0, log))
  log
}

pub fn without_checksum(first_line: Str) -> List<u8> {
  var log = concat([first_line, u64(9).le_bytes(), [72, 0, 0, 0, 11, 0, 0, 0], "North\nSouth"])
  for (viewer, device, second, region) in beats {
    log.put_le64(Heartbeat { viewer: u32(viewer), device, second, region }.word())
  }

  log
}

// Viewer 1 watches in South from 0 to 10, and in North from 40 to 50. Viewer 4 is silent for 11
// seconds.
pub const four_viewers =
  "3,0,South,30 1,0,South,0 2,0,North,25 1,1,North,50 4,0,North,71 2,0,North,5 "
    + "1,0,South,10 3,0,South,20 2,0,North,15 4,0,North,60 1,1,North,40 2,0,North,30 2,0,North,15"

const match_rows = "1,0,North,60 4,0,South,65 2,0,North,10 1,0,North,0 3,0,South,0 "
  + "1,1,South,40 2,1,South,79 1,0,North,119 3,0,North,104 5,0,North,40 "
  + "1,0,North,30 2,0,North,19 1,1,South,50 3,0,South,4 4,0,South,35 "
  + "1,0,North,90 2,1,South,60 3,0,North,100 1,0,North,30"

// Adds match.log, and makes "plan" a match of two halves with a break between them.
pub fn with_match(scene: fn()) {
  with_tool(() => {
    save_log("match", match_rows)
    write_file("plan", "period,from,to\nMatch,0,40\nBreak,0:00:40,0:01:00\nMatch,60,0:02:00\n")
    scene()
  })
}

const main_rows =
  "1,0,North,60 2,0,South,10 1,0,North,0 3,0,South,50 2,0,South,40 4,0,North,20 3,0,South,70"

const late_rows = "1,0,North,30 5,0,East,45 2,1,East,25 1,0,North,60 2,1,East,55 "
  + "5,0,East,75 4,0,North,51 5,0,East,99 1,0,North,80"

// Adds main.log, a longer late.log that has a new region, and their schedule plan.csv.
pub fn with_late_batch(scene: fn()) {
  with_tool(() => {
    save_log("main", main_rows)
    save_log("late", late_rows)
    write_file("plan.csv", "period,from,to\nMatch,0,50\nTrophy,70,100\n")
    scene()
  })
}

pub type Damage = flip | zero | repeat | swap | cut_out | cut_off | add_zeros | old_first_line

pub fn Damage.apply(self, edit log: List<u8>, edit rng: random.Rng) {
  size = 1 + rng.below(min(log.size, 1 << rng.below(8)))
  (at, other) = (rng.below(log.size - size + 1), rng.below(log.size - size + 1))
  match self {
    :flip => log[at] ^= u8(1) << rng.below(8)
    :zero => log[at..at + size].fill(0)
    :repeat => for i in 0..size { log[at + i] = log[other + i] }
    :swap => {
      (first, second) = (8 * rng.below(log.size / 8), 8 * rng.below(log.size / 8))
      for i in 1..=8 { log.swap(log.size - first - i, log.size - second - i) }
    }
    :cut_out => log.remove_range(at, at + size)
    :cut_off => log.truncate(log.size - size)
    :add_zeros => log.grow_by(size, 0)
    :old_first_line => log[..8].copy_from("AUDLOG1\n")
  }
}
