// Which jobs and views are refused, and why.

import server/scenarios {
  CommandResult, main_host, read_file, read_file_bytes, run_command, write_file,
}
import ../main {
  bytes_at, cap_disk, close_up, files_on_disk, print_at, refusal, small_job, tiny_job, trimmed,
  with_tool,
}

table BadJob | arguments: Str      | exit_code: u8 | message: Str {
  crowded    | "a b c a b"         | 1             | "each of 5 views would get less than one dot per lens: there's only room for 4"
  narrow     | "a b --panels 18x1" | 1             | "a panel would have no whole lens: the wall only has 17 in all"
  missing    | "a x"               | 1             | `"x": no such file or folder`
  not_ppm    | "a notes"           | 1             | `"notes": it isn't a binary PPM (P6) picture`
  one_view   | "a"                 | 2             | "PICTURES: at least two are needed (see --help)"
}

test "a job that's refused says why, and saves nothing" with scenarios {
  (bad, aiming, bleed) = (each(BadJob.all), each("", close_up), each("", "--bleed 10"))
  with_tool(() => {
    write_file("notes", "hello")
    expect run_command("weave {bad.arguments} {small_job} {aiming} {bleed} -o job")
      == refusal(bad.exit_code, bad.message)
    expect read_file_bytes("job/r1c1.tif") is none and read_file("job/mounting.txt") is none
  })
}

table NearMiss | command: Str                                    | exit_code: u8            | message: Str {
  crowded      | "plan --views 12 --dpi 720 --lpi 60.000001 --wall 25.4x1 --panels 7x3" | 1 | "each of 12 views would get less than one dot per lens: there's only room for 11"
  narrow       | "weave a b {tiny_job} --panels 20x1 --out job"  | 1                        | "a panel would have no whole lens: the wall only has 19 in all"
  low          | "weave a b {tiny_job} --panels 19x20 --out job" | 1                        | "a panel would have no row of dots: the wall only has 19 in all"
  taken        | "weave a b {tiny_job} --out taken"              | 1                        | "couldn't create taken: it already exists"
  deep_color   | "weave a deep.ppm {tiny_job} --out job"         | 1                        | `"deep.ppm": its colors don't have 8 bits each`
  fine_strip   | "calibrate --dpi 100 --lpi 50 --step 0.000001 --strips 3 --out job" | 1    | "each of 2 views would get less than one dot per lens: there's only room for 1"
  two_spacings | "plan --views 2 --dpi 254 --lpi 25.4 --pitch 1 --wall 20x10" | 2           | "give the spacing by either --lpi or --pitch (see --help)"
}

test "a command that only just fails makes no folder and changes no file" with scenarios {
  miss = each(NearMiss.all)
  with_tool(() => {
    cap_disk()
    write_file("deep.ppm", "P6 1 1 65535 aabbcc")
    write_file("taken/keep.txt", "keep")
    before = files_on_disk().map(name => (name, bytes_at(name)))
    expect run_command(miss.command) == refusal(miss.exit_code, miss.message)
    expect files_on_disk().map(name => (name, bytes_at(name))) == before
    expect not main_host().edit_disk(disk => disk.is_folder("job"))
  })
}

table Spare      | file: Str                        | wanted: Int | found: Int {
  blank_line     | "P6\n2 1\n255\n\nabcdef"         | 6           | 7
  comment_line   | "P6\n2 1\n255\n# note\nabcdef"   | 6           | 13
  rgba           | "P6\n2 2\n255\nabc~def~ghi~jkl~" | 12          | 16
  line_end       | "P6 1 1 255 abc\n"               | 3           | 4
  second_picture | "P6 1 1 255\nabcP6 1 1 255\ndef" | 3           | 17
}

test "a view with bytes to spare is refused, if it's the first that's bad" with scenarios {
  (spare, views) = (each(Spare.all), each("x.ppm a", "a x.ppm", "a x.ppm short.ppm"))
  with_tool(() => {
    write_file("x.ppm", spare.file)
    write_file("short.ppm", "P6\n2 1\n255\nabc")
    before = files_on_disk()
    counts = "its header calls for {spare.wanted} bytes of pixels, and it has {spare.found}"
    expect run_command("weave {views} {tiny_job} --out job")
      == refusal(1, "\"x.ppm\": it has bytes to spare: {counts}")
    expect files_on_disk() == before
  })
}

test "a view whose header ends in CR LF is refused for that, and not for its size" with scenarios {
  with_tool(() => {
    write_file("x.ppm", "P6\r\n2 1\r\n255\r\nabcdef")
    reason = "its header has to end in one LF straight after the 255, and not in CR LF or blanks"
    expect run_command("weave a x.ppm {tiny_job} --out job") == refusal(1, "\"x.ppm\": {reason}")
  })
}

test "views of the right size are woven, even if their pixels look like a header" with scenarios {
  with_tool(() => {
    write_file("x.ppm", "P6\n1 1\n255\n\n\n\n")
    write_file("y.ppm", "P6 1 1 255\r\n# ")
    expect run_command("weave x.ppm y.ppm {tiny_job} --out job") == CommandResult {}
    expect trimmed(print_at("job/r1c1.tif"))[0] == "\n# \n# \n\n\n\n\n\n".repeat(19).bytes
  })
}
