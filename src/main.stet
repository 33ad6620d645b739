// interlace: weaves pictures into stripes for a wall of lenticular panels.

import cli
import error
import file_trees
import io
import sockets
import system
import ./calibration
import ./draft/draft { Draft }
import ./draft/draft_file
import ./draft/unfinished_folder
import ./job { wall_for }
import ./options { Calibrate, Command }
import ./plan
import ./view_file { ViewFile }
import ./weave

// Nothing changes a file except through a save or its Draft.
claim never uses files except [
  files.read,
  file_trees.save_tree_with,
  unfinished_folder.open_newest,
  draft_file.write_file,
  draft_file.NewFile.add,
  Draft.check,
]

// No save replaces a folder that has anything in it, or skips its syncs.
claim before file_trees.save_tree_with(_, options, _) {
  options.durable and not options.replace_target
}

const exit_refused: u8 = 1

// How long a signal waits for a slow disk. A second Ctrl-C doesn't wait.
const cleanup_time = 30s

// Everything is saved through here. The folder appears whole or not at all, and has to be new or
// empty, so that panels from two jobs can never be mixed up.
fn save_folder<E>(out: cli.File, fill: fn(edit Draft) fails E | error.Error) {
  options = system.TreeOptions {
    max_total_bytes: system.no_limit,
    max_entries: system.no_limit,
    mode: 0o666,
    allow_empty_target: true,
  }

  // A signal cancels the save, which then removes its hidden, unfinished folder.
  (_, received) = sockets.until_signal([:int, :term, :hup], cleanup_time, () => {
    draft.save(out.path(), options, fill) catch error.Error(e) {
      fail error.other("couldn't create {out}: {e.text()}")
    }
  })

  if received is some(signal) { Signals.exit_with_signal(signal) }
}

fn calibrate(request: Calibrate) {
  spacings = calibration.spacings_around(request.lpi, request.step, request.strips)
  page = calibration.strips_page(spacings, request.length, request.dpi)
  save_folder(request.out, (edit folder) => {
    folder.add_file("strips.tif", (edit file) => page.write(bytes => file.add(bytes)))
    folder.add_file("instructions.txt", (edit file) => file.add(calibration.instructions))
  })
}

fn run(command: Command) {
  match command {
    :calibrate(request) => calibrate(request)
    :plan(request, job) => io.write_stdout(plan.describe(wall_for(job, request.views)))
    :weave(files, job, request) => {
      wall = wall_for(job, files.size)
      views = files.map(file => ViewFile.open(file.path()))
      names: List<Text> = files.map(file => file.text())
      save_folder(request.out, (edit folder) => weave.add_job(edit folder, wall, views, names))
    }
  }
}

fn main() -> u8 {
  command = cli.read<Command>("interlace") catch e { return cli.report(e) }
  run(command) catch e {
    return io.report(exit_refused, "interlace: {system.unquoted_line("{e}")}")
  }

  0
}
