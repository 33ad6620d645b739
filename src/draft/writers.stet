// The threads that write a draft's files.

import cores
import unix { Process }
import ./draft_file { Added }

// This many can keep a fast disk busy, and more would only take memory.
internal const max_writers = 8

// Generous counts of the file descriptors that the save and each writer's thread keep open.
const save_descriptors = 16
const writer_descriptors = 4

// There may be more writers than cores, so that six files don't leave two of four cores idle for
// half of the time.
pub fn writer_count(files: Size, open_inputs: Size) -> Int {
  var writers = min(files, min(2 * cores.count(), max_writers))
  if Process.resource_limit(:files) is :ok(limit, _) {
    writers = min(writers, (limit - open_inputs - save_descriptors) / writer_descriptors)
  }

  max(writers, 1)
}

// Calls `write` for each of `count` files of about one size, with a thread for each writer.
internal fn write_together<E: Copy>(
  count: Size,
  writers: Int,
  write: concurrent fn(Int) -> Added fails E,
) -> List<Added> {
  require writers >= 1

  with Finished = FileList {} {
    cores.each(writers, writer => {
      for index in writer..count by writers { Finished.add(write(index)) }
    })

    Finished.all()
  }
}

type FileList { files: List<Added> = [] }

fn FileList.add(edit self, take file: Added) { @files.push(file) }
fn FileList.all(self) -> List<Added> { @files }

locked port Finished = FileList { add, all }
