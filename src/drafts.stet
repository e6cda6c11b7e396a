// Saves a file whole or not at all, as `io.save` does, and keeps the disk busy while it's written.
//
// A save usually leaves all of the disk's work to one sync at the end, which for a large file takes
// as long as making it did. Here another task syncs again and again, so little is left for the
// last.
import io
import system { Disk, OpenFile }
import tasks

const pause_between_syncs = 5ms

// A hidden file that takes its name when it's published, and is removed if it never is.
type Draft { folder: OpenFile, file: io.File }

// Passes `fill` a draft for `path`, and publishes it if `fill` succeeds. Returns false, and doesn't
// call `fill`, if there can't be a draft or the path is anything unusual, such as a link or a
// device.
pub fn save<E>(path: Path, fill: fn(io.File) fails E | io.Error) -> Bool fails E | io.Error {
  draft = open(path) else return false
  {
    fill(draft.file)
    draft.file.sync()
    draft.publish()
  } catch failure {
    _ = Disk.unlink(draft.file.handle)
    fail failure
  }

  io.sync_parent(path)
  true
}

fn open(path: Path) -> Draft? {
  text = path.display()
  if text.ends_with("/") or text.ends_with("/.") or text.starts_with("/dev/") { return none }

  old_file = io.stat_no_follow(path) catch _ { return none }
  if old_file is some(stat) and stat.kind is not :file { return none }

  :ok(folder) = Disk.open_to_change(:path(path)) else return none
  :ok(handle) = Disk.draft(folder, (try path.name()).bytes, :writable, none) else return none
  Draft { folder, file: io.File.of(handle, path.display()) }
}

fn Draft.publish(self) {
  match Disk.publish(@file.handle, false, false) {
    :done => {}
    :failed(reason) => fail @file.error(reason)
    else => fail @file.error(:busy)
  }
}

shared port Progress = Writing { finish, is_finished }

type Writing { finished: Bool = false, changed: tasks.Notify }

fn Writing.finish(edit self) {
  @finished = true
  @changed.wake_all()
}

fn Writing.is_finished(self) -> Bool { @finished }

// Runs `write`, and meanwhile passes what it has written on to the disk.
pub fn syncing<T: Owned, E>(file: io.File, write: fn() -> T fails E | io.Error) -> T
    fails E | io.Error {
  changed = tasks.Notify.new()
  with Progress = Writing { changed } {
    (written, _) = tasks.all(
      () => {
        result = write()
        Progress.finish()
        result
      },
      () => {
        while not changed.wait_until(pause_between_syncs, () => Progress.is_finished()) {
          file.sync()
        }
      },
    )

    written
  }
}
