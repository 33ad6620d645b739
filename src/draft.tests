import system { FakeDisk }
import unix { FakeProcess, Process }

with Fs, Disk, FileInfo, FileControl = FakeDisk.new(), Process = FakeProcess.new()

fn save_by_draft<E>(out: Path, fill: fn(Draft) -> List<Added> fails E | error.Error) {
  save(out, system.TreeOptions { max_total_bytes: 100 }, draft => {
    [draft.add_file("first", add => add("1"))] + fill(draft)
  })
}

test "a leftover in the usual place isn't taken for a draft that's somewhere else" {
  leftover: Path = ".partial-tree-of-job/.partial-tree-1"
  io.make_folders(leftover)
  names = ["first", "second"].first_items(each(0..=2))
  for name in names { io.save("{leftover}/{name}", "left") }
  save_by_draft("job", _ => [])
  expect io.list_names("job") == ["first"] and io.read_text("job/first") == "1"
  expect io.list_names(leftover) == names.map(name => "{name}")
  for name in names { expect io.read_text("{leftover}/{name}") == "left" }
}

test "the draft is found on a disk that has no modes, or can't rename without replacing" {
  Disk.fixed_mode = if each(true, false) { 0o777 } else { none }
  Disk.supports_new_renames = each(true, false)
  save_by_draft("job", _ => [])
  expect io.list_names(".") == ["job"] and io.read_text("job/first") == "1"
}

test "a file that's emptied while it's still being written fails the save" {
  expect save_by_draft("job", draft => [
    draft.add_file("last", add => {
      add("one ")
      draft.folder.open_to_write("last").resize(0) catch e { panic("the fake disk works: {e}") }
      add("two")
    }),
  ]) fails error.Error { .. }

  expect io.list_names(".").is_empty()
}

// Takes long enough for each piece but the last to be synced on the way.
fn add_slowly(draft: Draft, name: Str) -> Added {
  draft.add_file(name, add => {
    for piece in ["one ", "two ", name] {
      _ = tasks.sleep(2 * sync_interval)
      add(piece)
    }
  })
}

test "files that are written together all survive a power cut" {
  count = each(1, 3, max_writers + 1)
  out: Path = if each(true, false) { "job" } else { "./job/" }
  save_by_draft(
    out,
    draft => write_together(count, min(count, max_writers), index => add_slowly(draft, "{index}")),
  )
  Disk.restart(each(0..4))
  expect io.list_names("job").size == count + 1
  for index in 0..count { expect io.read_text("job/{index}") == "one two {index}" }
}

test "a sync that fails on the way fails the save, though later ones would work" {
  expect save_by_draft("job", draft => {
    Disk.failing_syncs = 1
    write_together(3, 3, index => add_slowly(draft, "{index}"))
  }) fails error.Error { .. }

  expect Disk.failing_syncs == 0 and io.list_names(".").is_empty()
}

test "a file that fails as it's closed fails the save" {
  expect save_by_draft("job", draft => [
    draft.add_file("last", add => {
      add("bytes")
      Disk.close.answer_next(:failed(:busy))
    }),
  ]) fails error.Error { code: "busy", .. }

  expect io.list_names(".").is_empty()
}

test "whatever fails among several writers, a folder that's there is complete" {
  simulate(() => {
    save_by_draft(
      "job",
      draft => write_together(2, 2, index => add_slowly(draft, "{index}")),
    ) catch _ {}
  })

  Disk.restart(0)
  if not io.exists("job") { return }
  for index in 0..2 { expect io.read_text("job/{index}") == "one two {index}" }
}
