// A folder that's being saved. It's filled quickly, and checked before it's put in place.
//
// Nearly all of a job's time is the kernel's and the disk's. By itself, the library's save fills
// one file at a time, and leaves the disk idle until the cache is full. Through a Draft, several
// files are filled at once while the disk works. The save still locks the folder, syncs all of it
// and puts it in place.

import error
import io
import system
import ./draft_file { Added, NewFile, write_file }
import ./unfinished_folder
import ./writers { write_together }

// It keeps track of every file that's added, so that none can go unchecked.
pub type Draft { folder: io.Folder, files: List<Added> = [] }

// Saves the files that `fill` adds as the folder `out`.
pub fn save<E>(out: Path, options: system.TreeOptions, fill: fn(edit Draft) fails E | error.Error) {
  unfinished_folder.save(out, options, (take folder) => {
    var draft = Draft { folder }
    fill(edit draft)
    draft.check() catch io.Error(e) { fail e.reason.error() }
  })
}

pub fn Draft.add_file<E>(edit self, name: Str, fill: fn(edit NewFile) fails E | error.Error) {
  @files.push(write_file(@folder, name, fill))
}

// Adds files of about one size, `writers` at a time. `fill` is given the index of each one's name.
pub fn Draft.add_files<E: Copy>(
  edit self,
  names: [Text],
  writers: Int,
  fill: concurrent fn(Int, edit NewFile) fails E | error.Error,
) {
  added = write_together(names.size, writers, index => {
    write_file(@folder, names[index], (edit file) => fill(index, edit file))
  })

  @files.append(added)
}

fn Draft.check(self) {
  // Waiting for the disk comes first, so that little time passes before the folder is in place.
  @folder.sync_tree()
  for file in @files { file.check(@folder) }
}
