// Writes one of a draft's files, and later checks that it's still whole.

import error
import io
import system { FsError }
import tasks
import unix { FileControl }

// The pause between the syncs of a file that's being written. They keep the disk working while the
// file is filled. It's short, so that the disk hardly rests during a large print, but long enough
// that a small file is finished first, and is left for the sync of the whole folder.
internal const sync_interval = 10ms

// A file that's being written, and how many bytes it has been given so far.
pub type NewFile { file: read io.File, size: Int = 0 }

// There's no buffer, so pass the bytes in large pieces. They're appended, so that a file that's cut
// short on the way stays short, and isn't filled out with zeros.
pub fn NewFile.add(edit self, bytes: [u8]) {
  if FileControl.append(@file.handle, bytes) is :failed(reason) {
    fail file_error(@file.name, reason)
  }

  @size += bytes.size
  if not tasks.yield_now() { fail FsError.canceled.error() }
}

// A file that was added to a draft, and how many bytes it was given.
internal type Added { name: Text, size: Int }

internal fn write_file<E>(
  folder: io.Folder,
  name: Str,
  fill: fn(edit NewFile) fails E | error.Error,
) -> Added {
  file = match FileControl.open_append(folder.handle.entry(name), 0o666) {
    :ok(handle) => io.File.of(handle, name)
    :failed(reason) => fail reason.error()
  }

  (size, _) = tasks.all(
    () => {
      var new_file = NewFile { file }
      fill(edit new_file)
      tasks.cancel_siblings()
      new_file.size
    },
    () => keep_syncing(file) catch e { fail file_error(name, e.reason) },
  )

  file.close() catch e { fail file_error(name, e.reason) }
  Added { name, size }
}

// A sync that has begun is always waited for, since no later one would report what it lost.
fn keep_syncing(file: io.File) {
  while tasks.sleep(sync_interval) is :woke { tasks.uncanceled(forever, () => file.sync()) }
}

// Fails if another program has removed the file, or changed its size.
internal fn Added.check(self, folder: io.Folder) {
  found = folder.stat(@name) else fail file_error(@name, :missing)
  if found.size != @size {
    fail error.other("{@name} was changed in size while the job ran")
  }
}

fn file_error(name: Str, reason: FsError) -> error.Error {
  if reason is :missing {
    error.other("{name} was removed while the job ran")
  } else {
    reason.error()
  }
}
