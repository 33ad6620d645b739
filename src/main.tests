// These tests run the real main on a simulated machine.
import server/scenarios { CommandResult, read_file, read_file_bytes, run_command }
import ./prints { Print }

fn with_tool(scene: fn()) { scenarios.run(main, autostart: false, scene) }

fn refusal(exit_code: u8, message: Str) -> CommandResult {
  CommandResult { exit_code, stderr: "interlace: {message}\n" }
}

fn print_at(path: Str) -> Print {
  Print(read_file_bytes(path) else panic("the print is missing"))
}

test "calibrate saves the strips and their instructions" with scenarios {
  with_tool(() => {
    expect run_command("calibrate --dpi 50 --lpi 10 --step 1 --strips 3 --length 25.4 -o test")
      == CommandResult {}
    strips = print_at("test/strips.tif")
    expect (strips.width, strips.height, strips.dpi) == (74, 61, 50)
    expect strips.sketch()[23][20..70] == ".###.".repeat(10)
    expect read_file("test/instructions.txt") == calibration.instructions
  })
}

test "a plan lists the panels in mounting order" with scenarios {
  with_tool(() => {
    expected = """
      Picture  5999.90 x 2399.98 mm, 170076 x 68031 dots at 720 dpi
      Lenses   9477, each 18000/1003 (17.9462) dots wide
      Views    12, each with 1500/1003 (1.4955) dots per lens

      Mount the panels in this order. Lengths are in mm, after trimming. Measure each
      position from the wall's bottom left corner, and not from the panel before it.

      step  panel     left   bottom    width   height  lenses
         1  r1c1      0.00     0.00  2999.63  1199.97    4738
         2  r1c2   2999.63     0.00  3000.27  1199.97    4739
         3  r2c1      0.00  1199.97  2999.63  1200.01    4738
         4  r2c2   2999.63  1199.97  3000.27  1200.01    4739

      """
    expect run_command("plan --views 12 --dpi 720 --lpi 40.12 --wall 6000x2400 --panels 2x2")
      == CommandResult { stdout: expected }
  })
}

test "a spacing means the same in either unit" with scenarios {
  with_tool(() => {
    by_lpi = run_command("plan --views 4 --dpi 600 --wall 900x600 --lpi 40")
    expect by_lpi.stdout.contains("each 15 dots wide")
    expect run_command("plan --views 4 --dpi 600 --wall 900x600 --pitch 0.635") == by_lpi
  })
}

test "a plan is refused if a view would get less than a dot" with scenarios {
  with_tool(() => {
    job = "plan --views 12 --dpi 720 --wall 900x600"
    expect run_command("{job} --lpi 60").exit_code == 0
    expect run_command("{job} --lpi 60.000001") == refusal(
      1,
      "each of 12 views would get less than one dot per lens: there's only room for 11",
    )
  })
}

table BadOption | arguments: Str          | message: Str {
  no_spacing    | ""                      | "give the spacing by either --lpi or --pitch"
  two_spacings  | "--lpi 40 --pitch 1"    | "give the spacing by either --lpi or --pitch"
  zero_lpi      | "--lpi 0"               | "--lpi: has to be from 0.01 to 10000"
  inexact       | "--lpi 40.1234567"      | "--lpi has to be a number with at most 6 decimal places"
  one_view      | "--lpi 40 --views 1"    | "--views: has to be at least 2"
  no_panels     | "--lpi 40 --panels 0x1" | "--panels must be columns and rows, such as 5x2"
  no_height     | "--lpi 40 --wall 900"   | "--wall must be a size in mm such as 6000x2400, with no side over 1000000"
}

test "a wrong option is named" with scenarios {
  bad = each(BadOption.all)
  with_tool(() => {
    expect run_command("plan --views 4 --dpi 600 --wall 900x600 {bad.arguments}")
      == refusal(2, "{bad.message} (see --help)")
  })
}

test "the largest numbers don't overflow" with scenarios {
  spacing = each("--lpi 0.01", "--lpi 5000", "--pitch 1000", "--pitch 0.00508")
  with_tool(() => {
    job = "plan --dpi 10000 --wall 1000000x1000000 --panels 3x3 {spacing}"
    expect run_command("{job} --views 2").exit_code == 0
    expect run_command("{job} --views {Int.max_value()}").exit_code == 1
  })
}
