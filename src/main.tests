// Runs the real main on a simulated machine. The tests that do so are in commands/, and this has
// what they share.

import server/scenarios { CommandResult, main_host, read_file, read_file_bytes }
import ./model { View, noise }
import ./prints { Print }

pub fn sample_views() -> List<View> { [noise(5, 4, 1), noise(40, 30, 2), noise(17, 11, 3)] }

// The machine starts with the sample views, in the files a, b and c.
pub fn with_tool(scene: fn()) {
  views = sample_views().map(view => view.file())
  scenarios.run(
    main,
    autostart: false,
    files: [("a", views[0]), ("b", views[1]), ("c", views[2])],
    scene,
  )
}

// This has 17 lenses of 500/113 dots, and 11 rows of dots.
pub const small_job = "--dpi 50 --lpi 11.3 --wall 40x6"

// This has 19 lenses of 4 dots, and 19 rows of dots.
pub const tiny_job = "--dpi 100 --lpi 25 --wall 20x5"

pub const six_meter_job = "--dpi 600 --lpi 40.12 --wall 6000x2400"

// No aim moves the cuts further than this one.
pub const close_up = "--distance 100 --thickness 20 --index 1"

pub fn refusal(exit_code: u8, message: Str) -> CommandResult {
  CommandResult { exit_code, stderr: "interlace: {message}\n" }
}

// The simulated disk is in memory, and a thorough run also tries much larger numbers in a job.
pub fn cap_disk() {
  main_host().edit_disk(disk => { disk.free_bytes = 30_000_000 })
}

pub fn text_at(path: Str) -> Text { read_file(path) else panic("{path} is missing") }
pub fn bytes_at(path: Str) -> List<u8> { read_file_bytes(path) else panic("{path} is missing") }
pub fn print_at(path: Str) -> Print { Print(bytes_at(path)) }

pub fn files_on_disk() -> List<Text> { main_host().edit_disk(disk => disk.files.keys().sorted()) }

// Finds the picture on a print as an installer would, between the crop marks, and returns its rows.
pub fn trimmed(print: Print) -> List<List<u8>> {
  sketch = print.sketch()
  (left, right) = between_marks(sketch[sketch.size - 1])
  (top, bottom) = between_marks(sketch.map(row => row[0]))
  List.filled_by(bottom - top, y => copy print.dots(top + y, left, right))
}

fn between_marks(edge: [u8]) -> (Int, Int) {
  start = (edge.find_bytes("#.") else panic("no crop marks")) + 1
  (start, start + (edge[start..].find('#') else panic("only one crop mark")))
}
