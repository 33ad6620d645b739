// A view's file. Its pixels are read as they're needed, so its size doesn't matter to memory.

import io
import ./ppm { Header, Problem, bytes_per_pixel }

pub data BadView { name: Text, problem: Problem }

pub BadView is Shown {
  fn text(self) -> Text { "\"{@name}\": {@problem.message()}" }
}

pub type ViewFile { file: io.File, as_opened: io.Stat, pub readonly header: Header }

pub fn ViewFile.open(path: Path) -> ViewFile {
  // Every byte after the header is one of the pixels, and none is missing.
  claim never uses files except [files.read]
  claim every contents: List<u8> {
    if succeeds and result.holds(contents) { contents.size == result.header.end_of_pixels() }
  }

  file = io.open(path)
  as_opened = file.stat()
  match as_opened.kind {
    :file => {}
    :folder => fail file.error(:is_folder)
    else => fail file.error(:not_file)
  }

  header = find_header(file) catch Problem(problem) { fail BadView { name: file.name, problem } }
  ViewFile { file, as_opened, header }
}

// Comments can make a header any length, so this reads more and more until it has it all.
fn find_header(file: io.File) -> Header {
  size = file.size()
  var wanted = 256
  loop {
    start = file.read_exact(0, min(wanted, size)) else fail Problem.cut_short
    if ppm.read_header(start, size) is some(header) { return header }
    if wanted >= size { fail Problem.cut_short }
    wanted *= 2
  }
}

pub spec fn ViewFile.holds(self, contents: [u8]) -> Bool { io.holds(@file.name, contents) }

// Fills `pixels` from one row, starting at `column`.
pub fn ViewFile.read(self, row: Int, column: Int, edit pixels: [u8]) {
  claim never uses files except [files.read]
  claim every contents: List<u8> {
    if succeeds and @holds(contents) {
      every index, byte in pixels { contents.get(@header.offset_of(row, column) + index) == byte }
    }
  }

  at = @header.pixels_offset + (row * @header.dimensions.width + column) * bytes_per_pixel
  if @file.read_at(at, edit pixels) < pixels.size {
    fail BadView { name: @file.name, problem: :cut_short }
  }
}

// Fails if the file has been written since it was opened, so far as its size and time show. What
// has been read could then be parts of two views.
pub fn ViewFile.check_unchanged(self) {
  now = @file.stat()
  if now.size < @as_opened.size { fail BadView { name: @file.name, problem: :cut_short } }
  if now.size != @as_opened.size or now.modified != @as_opened.modified {
    fail @file.error(:changed)
  }
}
