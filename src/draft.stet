// The unfinished folder of a `file_trees.save_tree_with`, opened so that it can be filled quickly.
//
// Nearly all of a job's time is the kernel's and the disk's. A TreeWriter fills one file at a time,
// and leaves the disk idle until the cache is full. Through a Draft, several files are filled at
// once while the disk works. The save still locks the folder, syncs all of it and puts it in place.

import cores
import error
import file_details
import io
import system { Disk, FsError }
import tasks
import unix { FileInfo, Process }

// This many can keep a fast disk busy, and more would only take memory.
const max_writers = 8

// Generous counts of the file descriptors that the save and each writer's thread keep open.
const save_descriptors = 16
const writer_descriptors = 4

const sync_interval = 10ms

pub type Draft { folder: io.Folder }

// Finds the draft of `out`, to which nothing has been added. Returns none unless it's in its usual
// place, which it isn't if `out` has a very long name, or an earlier run's is in the way.
//
// A killed run's leftover can have the same name and the same files. So `add_first_file`, which is
// always called, has to add one through the save, and the draft is the folder in which it appears.
pub fn Draft.find<E>(out: Path, add_first_file: fn() fails E) -> Draft? {
  candidate = empty_folder_in_usual_place(out)
  add_first_file()
  folder = try take candidate
  names = folder.list_names() catch io.Error(_) { return none }
  if names.size == 1 { Draft { folder } } else { none }
}

fn empty_folder_in_usual_place(out: Path) -> io.Folder? {
  name = concat([".partial-tree-of-", (try out.name()).bytes])
  :ok(parent) = FileInfo.open_parent(out, :manage) else return none
  :ok(handle) = Disk.open(parent.entry(name), :manage, :private) else return none
  {
    stage = file_details.folder_of(io.File.of(handle, name.utf8_lossy()))
    [only] = stage.list().filter(entry => entry.stat.kind is :folder) else return none
    folder = stage.subfolder(only.name)
    if folder.list_names().is_empty() { folder } else { none }
  } catch io.Error(_) {
    none
  }
}

// There may be more writers than cores, so that six files don't leave two of four cores idle for
// half of the time.
pub fn writer_count(files: Size, open_inputs: Size) -> Int {
  var writers = min(files, min(2 * cores.count(), max_writers))
  if Process.resource_limit(:files) is :ok(limit, _) {
    writers = min(writers, (limit - open_inputs - save_descriptors) / writer_descriptors)
  }

  max(writers, 1)
}

// Calls `write` for each of `count` files of about one size, with a thread for each writer.
pub fn write_together<E: Copy>(count: Size, writers: Int, write: concurrent fn(Int) fails E) {
  require writers >= 1

  cores.each(writers, writer => {
    for index in writer..count by writers { write(index) }
  })
}

// Does what `TreeWriter.add_file` does, and fails in the same words, but has no buffer.
pub fn Draft.add_file<E>(
  self,
  name: Str,
  fill: fn(fn([u8]) fails error.Error) fails E | error.Error,
) {
  file = @folder.create_new(name, replacing: none, mode: 0o666) catch e { fail e.reason.error() }
  _ = tasks.all(
    () => {
      var size = 0
      fill(bytes => {
        file.write_at(size, bytes) catch e { fail e.reason.error() }
        size += bytes.size
        if not tasks.yield_now() { fail FsError.canceled.error() }
      })

      tasks.cancel_siblings()
    },
    () => keep_syncing(file) catch e { fail e.reason.error() },
  )

  file.close() catch e { fail e.reason.error() }
}

// A sync that has begun is always waited for, since no later one would report what it lost.
fn keep_syncing(file: io.File) {
  while tasks.sleep(sync_interval) is :woke { tasks.uncanceled(forever, () => file.sync()) }
}
