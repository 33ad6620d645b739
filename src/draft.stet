// The unfinished folder of a `file_trees.save_tree_with`, opened so that it can be filled quickly,
// and checked before it's put in place.
//
// Nearly all of a job's time is the kernel's and the disk's. A TreeWriter fills one file at a time,
// and leaves the disk idle until the cache is full. Through a Draft, several files are filled at
// once while the disk works. The save still locks the folder, syncs all of it and puts it in place.

import cores
import error
import file_details
import file_trees
import io
import system { At, Disk, FolderAccess, Fs, FsError }
import tasks
import unix { FileControl, Process }

// This many can keep a fast disk busy, and more would only take memory.
const max_writers = 8

// Generous counts of the file descriptors that the save and each writer's thread keep open.
const save_descriptors = 16
const writer_descriptors = 4

const sync_interval = 10ms

// It keeps track of every file that's added, so that none can go unchecked.
pub type Draft { folder: io.Folder, files: List<Added> = [] }

// A file that was added to a draft, and how many bytes it was given.
data Added { name: Text, size: Int }

// Saves the files that `fill` adds as the folder `out`.
pub fn save<E>(out: Path, options: system.TreeOptions, fill: fn(edit Draft) fails E | error.Error) {
  // allow(bypassed-provider): It only watches, and leaves every call as it was.
  with NewestFolder = FolderNote {}, Fs = FolderWatcher {} {
    file_trees.save_tree_with(out, options, (edit _tree) => {
      var draft = Draft.open() catch io.Error(e) { fail e.reason.error() }
      fill(edit draft)
      draft.check() catch io.Error(e) { fail e.reason.error() }
    })
  }
}

// A save doesn't say where its unfinished folder is, and the name can't be worked out if `out` is
// very long or a killed run's leftover is in the way. But it's the last folder that the save makes.
port NewestFolder {
  note(at: At)
  place() -> At?
}

shared type FolderNote { at: At? = none }

FolderNote is NewestFolder {
  fn note(edit self, at: At) { @at = at }
  fn place(self) -> At? { @at }
}

type FolderWatcher {}

FolderWatcher is Fs {
  forward begin, read, write, list, list_with_stat, stat_path, prefetch, mkdir_above, rename, remove

  fn mkdir(self, at: At, access: FolderAccess) -> Fs.mkdir {
    NewestFolder.note(at)
    Fs.mkdir(at, access)
  }
}

fn Draft.open() -> Draft {
  at = NewestFolder.place() else panic("a save makes its folder before it's filled")
  match Disk.open(at, :manage, :private) {
    :ok(handle) => Draft { folder: file_details.folder_of(io.File.of(handle, "the draft")) }
    :failed(reason) => fail reason.error()
  }
}

// Fails if another program has removed any of the files, or changed its size.
fn Draft.check(self) {
  // Waiting for the disk comes first, so that little time passes before the folder is in place.
  @folder.sync_tree()
  for file in @files {
    found = @folder.stat(file.name) else fail file_error(file.name, :missing)
    if found.size != file.size {
      fail error.other("{file.name} was changed in size while the job ran")
    }
  }
}

// There may be more writers than cores, so that six files don't leave two of four cores idle for
// half of the time.
pub fn writer_count(files: Size, open_inputs: Size) -> Int {
  var writers = min(files, min(2 * cores.count(), max_writers))
  if Process.resource_limit(:files) is :ok(limit, _) {
    writers = min(writers, (limit - open_inputs - save_descriptors) / writer_descriptors)
  }

  max(writers, 1)
}

// Calls `write` for each of `count` files of about one size, with a thread for each writer.
fn write_together<E: Copy>(
  count: Size,
  writers: Int,
  write: concurrent fn(Int) -> Added fails E,
) -> List<Added> {
  require writers >= 1

  with Finished = FileList {} {
    cores.each(writers, writer => {
      for index in writer..count by writers { Finished.add(write(index)) }
    })

    Finished.all()
  }
}

type FileList { files: List<Added> = [] }

fn FileList.add(edit self, take file: Added) { @files.push(file) }
fn FileList.all(self) -> List<Added> { @files }

locked port Finished = FileList { add, all }

pub fn Draft.add_file<E>(edit self, name: Str, fill: fn(edit NewFile) fails E | error.Error) {
  @files.push(write_file(@folder, name, fill))
}

// Adds files of about one size, `writers` at a time. `fill` is given the index of each one's name.
pub fn Draft.add_files<E: Copy>(
  edit self,
  names: [Text],
  writers: Int,
  fill: concurrent fn(Int, edit NewFile) fails E | error.Error,
) {
  added = write_together(names.size, writers, index => {
    write_file(@folder, names[index], (edit file) => fill(index, edit file))
  })

  @files.append(added)
}

// A file that's being written, and how many bytes it has been given so far.
pub type NewFile { file: read io.File, size: Int = 0 }

// There's no buffer, so pass the bytes in large pieces. They're appended, so that a file that's cut
// short on the way stays short, and isn't filled out with zeros.
pub fn NewFile.add(edit self, bytes: [u8]) {
  if FileControl.append(@file.handle, bytes) is :failed(reason) {
    fail file_error(@file.name, reason)
  }

  @size += bytes.size
  if not tasks.yield_now() { fail FsError.canceled.error() }
}

fn write_file<E>(
  folder: io.Folder,
  name: Str,
  fill: fn(edit NewFile) fails E | error.Error,
) -> Added {
  file = match FileControl.open_append(folder.handle.entry(name), 0o666) {
    :ok(handle) => io.File.of(handle, name)
    :failed(reason) => fail reason.error()
  }

  (size, _) = tasks.all(
    () => {
      var new_file = NewFile { file }
      fill(edit new_file)
      tasks.cancel_siblings()
      new_file.size
    },
    () => keep_syncing(file) catch e { fail file_error(name, e.reason) },
  )

  file.close() catch e { fail file_error(name, e.reason) }
  Added { name, size }
}

fn file_error(name: Str, reason: FsError) -> error.Error {
  if reason is :missing {
    error.other("{name} was removed while the job ran")
  } else {
    reason.error()
  }
}

// A sync that has begun is always waited for, since no later one would report what it lost.
fn keep_syncing(file: io.File) {
  while tasks.sleep(sync_interval) is :woke { tasks.uncanceled(forever, () => file.sync()) }
}
