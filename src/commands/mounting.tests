// What's in the mounting.txt that `weave` saves.

import shlex
import server/scenarios { CommandResult, read_file, run_command, write_file }
import ../main {
  close_up, print_at, refusal, sample_views, small_job, text_at, tiny_job, trimmed, with_tool,
}
import ../model { Model }
import ../mounting { instructions }

// Returns what follows each view's number in job/mounting.txt.
fn listed_views() -> List<Text> {
  mounting = text_at("job/mounting.txt")
  var names = List<Text>()
  for line in mounting.lines() {
    if line.strip_prefix("view {names.size + 1}: ") is some(name) { names.push(name) }
  }

  names
}

test "a job's folder has its plan and instructions" with scenarios {
  with_tool(() => {
    expect run_command("weave a b c {small_job} --panels 2x2 -o job") == CommandResult {}
    planned = run_command("plan --views 3 {small_job} --panels 2x2").stdout
    mounting = text_at("job/mounting.txt")
    expect mounting.starts_with(planned) and mounting.contains("a margin of 12.19 mm (24 dots)")
  })
}

test "only an aimed job's instructions say where to put the eye" with scenarios {
  (option, bench) = each(("--bench 1500", 1500), ("", 3000))
  unaimed = """
    2. Lay the lens sheet over the picture and its frame of lines. Turn and slide it until
       the whole frame looks black from straight ahead, and then bond it.
    3. Copy
    """
  aimed = """
    2. Lay the lens sheet over the picture and its frame of lines. With one eye {bench} mm
       straight in front of the picture's middle, turn and slide the sheet until the
       whole frame looks black, and then bond it.
    3. Copy
    """
  expect instructions(50, none, 0).contains(unaimed)
  with_tool(() => {
    job = "{small_job} --panels 2x2 --distance 3000 --thickness 0.8 {option}"
    expect run_command("weave a b c {job} -o job") == CommandResult {}
    planned = run_command("plan --views 3 {job}").stdout
    mounting = text_at("job/mounting.txt")
    expect planned.contains("Visitor  3000.00 mm") and mounting.starts_with(planned)
    expect mounting.ends_with(instructions(50, none, 0).replace(unaimed, aimed))
  })
}

test "mounting.txt lists the views between its table and its instructions" with scenarios {
  with_tool(() => {
    write_file("view1.ppm", "P6\n2 1\n255\nabcdef")
    write_file("view10.ppm", "P6 1 1 255\nghi")
    write_file("view2.ppm", "P6\n# made by hand\n1 2\n255\njklmno")
    expect run_command("weave view1.ppm view10.ppm view2.ppm {tiny_job} --out job")
      == CommandResult {}

    planned = run_command("plan --views 3 {tiny_job}").stdout
    list = """
      The views, as a visitor sees them from left to right. Check this order before printing.
      view 1: "view1.ppm"
      view 2: "view10.ppm"
      view 3: "view2.ppm"
      """
    expect read_file("job/mounting.txt") == "{planned}\n{list}\n\n{instructions(100, none, 0)}"
  })
}

type Sample = a | b | c
type Samples = List<Sample> where 2 <= it.size <= 12

test "the views are listed and woven in the order given" (given: Samples) with scenarios {
  names = given.map(sample => sample.name)
  with_tool(() => {
    expect run_command("weave {names.join(" ")} --dpi 50 --lpi 4 --wall 13x2 -o job")
      == CommandResult {}
    expect listed_views() == names.map(name => "\"{name}\"")

    views = given.map(sample => sample_views()[Int(sample)])
    unsplit = Model { views, numerator: 25, denominator: 2, lenses: 2, height: 3 }
    expect trimmed(print_at("job/r1c1.tif")) == List.filled_by(3, y => unsplit.row(y))
  })
}

table OddName | typed: Str       | listed: Str {
  accented    | "vue é.ppm"      | `"vue é.ppm"`
  line_break  | "x\r\nview 3: y" | `"x\x0d\x0aview 3: y"`
  separator   | "x\u{2028}y"     | `"x\xe2\x80\xa8y"`
  quotes      | `"x"\x0a`        | `"\x22x\x22\x5cx0a"`
}

test "a view's name takes one line, and is written as in an error" with scenarios {
  name = each(OddName.all)
  command = "weave a {shlex.quote(name.typed)} {tiny_job} -o job"
  with_tool(() => {
    expect run_command(command) == refusal(1, "{name.listed}: no such file or folder")
    write_file(name.typed, "P6 1 1 255 abc")
    expect run_command(command) == CommandResult {}
    expect listed_views() == [`"a"`, name.listed]
  })
}

test "a view's path is listed whole, and as it was typed" with scenarios {
  path = "{"./".repeat(each(1, 2, 600))}b"
  with_tool(() => {
    expect run_command("weave a {path} {tiny_job} -o job") == CommandResult {}
    expect listed_views() == [`"a"`, "\"{path}\""]
  })
}

test "a bleed changes just its own lines of mounting.txt, and the sheets' size" with scenarios {
  (aiming, size, larger) = each(("", "37 x 17", "38 x 18"), (close_up, "36 x 17", "37 x 18"))
  with_tool(() => {
    job = "weave a b c {small_job} --panels 2x2 {aiming}"
    expect run_command("{job} -o plain") == CommandResult {}
    expect run_command("{job} --bleed 0 -o zero") == CommandResult {}
    expect run_command("{job} --bleed 1 -o job") == CommandResult {}
    plain = text_at("plain/mounting.txt")
    expect read_file("zero/mounting.txt") == plain

    order = "Order    sheets of at least"
    warning = "The margin starts where the bleed ends, so find the cuts by the crop marks alone."
    expected = plain
      .replace("{order} {size}", "Bleed    1.02 mm past each seam\n{order} {larger}")
      .replace("where the marks are.\n2. ", "where the marks are.\n   {warning}\n2. ")
    expect read_file("job/mounting.txt") == expected
  })
}
