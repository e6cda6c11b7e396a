import system { FakeDisk }

with Fs, Disk, FileInfo, FileControl = FakeDisk.new()

type GaveUp {}

test "a draft replaces the file only once it's complete" {
  io.save("file", "old")
  expect save("file", draft => {
    draft.write_at(0, "new")
    expect io.read_text("file") == "old"
  })

  expect io.read_text("file") == "new" and io.list_names(".") == ["file"]
}

test "a failure keeps the old file, and leaves no draft" {
  io.save("file", "old")
  expect save("file", draft => {
    draft.write_at(0, "new")
    fail GaveUp {}
  }) fails GaveUp {}

  expect io.read_text("file") == "old" and io.list_names(".") == ["file"]
}

test "there's no draft for a folder, or in one that's missing" {
  io.make_folders("folder")
  expect not save("folder", _ => fail GaveUp {})
  expect not save("missing/", _ => fail GaveUp {})
  expect not save("missing/file", _ => fail GaveUp {})
}

test "a slow write is synced as it goes, and a sync that fails is a failure" {
  file = io.open_to_write("file")
  before = Disk.sync_yielding.calls.size
  syncing(file, () => { _ = tasks.sleep(3 * pause_between_syncs) })
  expect Disk.sync_yielding.calls.size >= before + 2

  Disk.sync_yielding.answer_next(:failed(:full))
  expect syncing(file, () => { _ = tasks.sleep(1s) }) fails io.Error { reason: :full, .. }
}
