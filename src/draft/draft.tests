import system { FakeDisk }
import tasks
import unix { FakeProcess, Process }
import ./draft_file { sync_interval }
import ./writers { max_writers }

with Fs, Disk, FileInfo, FileControl = FakeDisk.new(), Process = FakeProcess.new()

fn save_by_draft<E>(out: Path, fill: fn(edit Draft) fails E | error.Error) {
  save(out, system.TreeOptions { max_total_bytes: 100 }, (edit draft) => {
    draft.add_file("first", (edit file) => file.add("1"))
    fill(edit draft)
  })
}

test "a leftover in the usual place isn't taken for a draft that's somewhere else" {
  leftover: Path = ".partial-tree-of-job/.partial-tree-1"
  io.make_folders(leftover)
  names = ["first", "second"].first_items(each(0..=2))
  for name in names { io.save("{leftover}/{name}", "left") }
  save_by_draft("job", (edit _draft) => {})
  expect io.list_names("job") == ["first"] and io.read_text("job/first") == "1"
  expect io.list_names(leftover) == names.map(name => "{name}")
  for name in names { expect io.read_text("{leftover}/{name}") == "left" }
}

test "the draft is found on a disk that has no modes, or can't rename without replacing" {
  Disk.fixed_mode = if each(true, false) { 0o777 } else { none }
  Disk.supports_new_renames = each(true, false)
  save_by_draft("job", (edit _draft) => {})
  expect io.list_names(".") == ["job"] and io.read_text("job/first") == "1"
}

test "a file that's emptied while it's still being written fails the save" {
  expect save_by_draft("job", (edit draft) => {
    draft.add_file("last", (edit file) => {
      file.add("one ")
      path = Fs.files.keys().first_where(key => key.ends_with("/last")) else panic("it's open")
      Fs.files[path] = []
      file.add("two")
    })
  }) fails error.Error { .. }

  expect io.list_names(".").is_empty()
}

// Adds files named 0, 1 and so on. Each takes long enough for every piece but the last to be synced
// on the way.
fn add_slowly(edit draft: Draft, count: Size) {
  names = List.filled_by(count, index => "{index}")
  draft.add_files(names, min(count, max_writers), (index, edit file) => {
    for piece in ["one ", "two ", "{index}"] {
      _ = tasks.sleep(2 * sync_interval)
      file.add(piece)
    }
  })
}

test "files that are written together all survive a power cut" {
  count = each(1, 3, max_writers + 1)
  out: Path = if each(true, false) { "job" } else { "./job/" }
  save_by_draft(out, (edit draft) => add_slowly(edit draft, count))
  Disk.restart(each(0..4))
  expect io.list_names("job").size == count + 1
  for index in 0..count { expect io.read_text("job/{index}") == "one two {index}" }
}

test "a sync that fails on the way fails the save, though later ones would work" {
  expect save_by_draft("job", (edit draft) => {
    Disk.failing_syncs = 1
    add_slowly(edit draft, 3)
  }) fails error.Error { .. }

  expect Disk.failing_syncs == 0 and io.list_names(".").is_empty()
}

test "a file that fails as it's closed fails the save" {
  expect save_by_draft("job", (edit draft) => {
    draft.add_file("last", (edit file) => {
      file.add("bytes")
      Disk.close.answer_next(:failed(:busy))
    })
  }) fails error.Error { code: "busy", .. }

  expect io.list_names(".").is_empty()
}

test "whatever fails among several writers, a folder that's there is complete" {
  simulate(() => {
    save_by_draft("job", (edit draft) => add_slowly(edit draft, 2)) catch _ {}
  })

  Disk.restart(0)
  if not io.exists("job") { return }
  for index in 0..2 { expect io.read_text("job/{index}") == "one two {index}" }
}
