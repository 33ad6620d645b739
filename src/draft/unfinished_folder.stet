// Opens the hidden folder that a `file_trees.save_tree_with` fills before it puts it in place.
//
// A save doesn't say where that is, and the name can't be worked out if `out` is very long or a
// killed run's leftover is in the way. But it's the last folder that the save makes, so this module
// provides `Fs` to the save, and watches its calls.
//
// Careful: providing `Fs` is experimental, and the library doesn't promise which folder it makes
// last. After upgrading Stet, run the tests with `--scripts`, and see that FolderWatcher still
// forwards every other operation. If a save ever says where its folder is, this module can go.

import error
import file_details
import file_trees
import io
import system { At, Disk, FolderAccess, Fs }

// Saves whatever `fill` puts in the unfinished folder as the folder `out`.
internal fn save<E>(
  out: Path,
  options: system.TreeOptions,
  fill: fn(take io.Folder) fails E | error.Error,
) {
  // allow(bypassed-provider): It only watches, and leaves every call as it was.
  with NewestFolder = FolderNote {}, Fs = FolderWatcher {} {
    file_trees.save_tree_with(out, options, (edit _tree) => {
      fill(open_newest() catch io.Error(e) { fail e.reason.error() })
    })
  }
}

fn open_newest() -> io.Folder {
  at = NewestFolder.place() else panic("a save makes its folder before it's filled")
  match Disk.open(at, :manage, :private) {
    :ok(handle) => file_details.folder_of(io.File.of(handle, "the draft"))
    :failed(reason) => fail reason.error()
  }
}

port NewestFolder {
  note(at: At)
  place() -> At?
}

shared type FolderNote { at: At? = none }

FolderNote is NewestFolder {
  fn note(edit self, at: At) { @at = at }
  fn place(self) -> At? { @at }
}

type FolderWatcher {}

FolderWatcher is Fs {
  forward begin, read, write, list, list_with_stat, stat_path, prefetch, mkdir_above, rename, remove

  fn mkdir(self, at: At, access: FolderAccess) -> Fs.mkdir {
    NewestFolder.note(at)
    Fs.mkdir(at, access)
  }
}
