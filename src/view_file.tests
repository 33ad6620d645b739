import system { FakeDisk }
import ./model { View }

with Fs, Disk, FileInfo, FileControl = FakeDisk.new()

// Saves the views as 0.ppm, 1.ppm and so on, and opens them.
pub fn open_all(views: [View]) -> List<ViewFile> {
  List.filled_by(views.size, index => {
    io.save("./{index}.ppm", views[index].file())
    ViewFile.open("./{index}.ppm")
  })
}

test "pixels are found after a header of any length" {
  io.save("view.ppm", "P6 #{"x".repeat(each(0, 245, 5000))}\n3 2 255 aaabbbcccdddeeefff")
  var pixels = List.filled(6, u8(0))
  ViewFile.open("view.ppm").read(1, 1, edit pixels)
  expect pixels == "eeefff".bytes
}

test "a file that ends in its header is refused" {
  io.save("view.ppm", "P6 3 2 25")
  expect ViewFile.open("view.ppm") fails BadView { problem: :cut_short, .. }
}

test "a folder is refused as a folder" {
  io.make_folders("views")
  expect ViewFile.open("views") fails io.Error { reason: :is_folder, .. }
}

test "a file that shrinks after it's opened is noticed" {
  io.save("view.ppm", "P6 1 2 255 aaabbb")
  view = ViewFile.open("view.ppm")
  io.open_to_write("view.ppm").resize(16)
  var pixels = List.filled(3, u8(0))
  expect view.read(1, 0, edit pixels) fails BadView { problem: :cut_short, .. }
}

test "a view whose header ends in CR LF isn't read a byte out of step" {
  // With one of these comments, the first read ends between the CR and the LF.
  io.save("view.ppm", "P6\r\n#{"x".repeat(each(235..245))}\r\n2 1\r\n255\r\nrgbrgb")
  expect ViewFile.open("view.ppm") fails BadView { problem: :long_line_end, .. }
}
