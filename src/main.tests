// These tests run the real main on a simulated machine.
import server/scenarios {
  CommandResult, check_all_or_nothing, check_concurrent, main_host, read_file, read_file_bytes,
  run_command, write_file,
}
import io
import shlex
import sim
import ./font
import ./model { Model, View, noise }
import ./prints { Print }

fn sample_views() -> List<View> { [noise(5, 4, 1), noise(40, 30, 2), noise(17, 11, 3)] }

// The machine starts with the sample views, in the files a, b and c.
fn with_tool(scene: fn()) {
  views = sample_views().map(view => view.file())
  scenarios.run(
    main,
    autostart: false,
    files: [("a", views[0]), ("b", views[1]), ("c", views[2])],
    scene,
  )
}

// This has 17 lenses of 500/113 dots, and 11 rows of dots.
const small_job = "--dpi 50 --lpi 11.3 --wall 40x6"

// This has 19 lenses of 4 dots, and 19 rows of dots.
const tiny_job = "--dpi 100 --lpi 25 --wall 20x5"

const six_meter_job = "--dpi 600 --lpi 40.12 --wall 6000x2400"

// No aim moves the cuts further than this one.
const close_up = "--distance 100 --thickness 20 --index 1"

fn refusal(exit_code: u8, message: Str) -> CommandResult {
  CommandResult { exit_code, stderr: "interlace: {message}\n" }
}

// The simulated disk is in memory, and a thorough run also tries much larger numbers in a job.
fn cap_disk() {
  main_host().edit_disk(disk => { disk.free_bytes = 30_000_000 })
}

fn text_at(path: Str) -> Text { read_file(path) else panic("{path} is missing") }
fn bytes_at(path: Str) -> List<u8> { read_file_bytes(path) else panic("{path} is missing") }
fn print_at(path: Str) -> Print { Print(bytes_at(path)) }

test "calibrate saves the strips and their instructions" with scenarios {
  with_tool(() => {
    expect run_command("calibrate --dpi 50 --lpi 10 --step 1 --strips 3 --length 25.4 -o test")
      == CommandResult {}
    strips = print_at("test/strips.tif")
    expect (strips.width, strips.height, strips.dpi) == (74, 61, 50)
    expect strips.sketch()[23][20..70] == ".###.".repeat(10)
    expect read_file("test/instructions.txt") == calibration.instructions
  })
}

test "the instructions end with a second round, which can be run as they give it" with scenarios {
  ending = """
    strip that turns from black to white all at once. Its label is the number for --lpi.
    That's only a first round. Calibrate again around that number, with --length as wide
    as a panel and --step as 3 divided by that length. For 1200 mm panels, that's
    --length 1200 --step 0.0025. Use the second round's label for the wall.
    Round the step to six decimals. Note how far away you stood, for --distance.
    If no strip turns all at once, the best is the one with the fewest dark bands. If the
    best is the first or the last, calibrate again around its label, with the same --length
    and --step, until it's neither.

    """
  with_tool(() => {
    cap_disk()
    expect run_command("calibrate --dpi 100 --lpi 10.12 --length 1200 --step 0.0025 --out strips")
      == CommandResult {}
    expect text_at("strips/instructions.txt").ends_with(ending)
  })
}

const how_to_mount = """
  Mount the panels in this order. Lengths are in mm, after trimming. Measure each
  position from the wall's bottom left corner, and not from the panel before it.
  """

test "a plan lists the panels in mounting order" with scenarios {
  with_tool(() => {
    expected = """
      Picture  5999.90 x 2399.98 mm, 170076 x 68031 dots at 720 dpi
      Lenses   9477, each 18000/1003 (17.9462) dots wide
      Views    12, each with 1500/1003 (1.4955) dots per lens
      Order    sheets of at least 3015 x 1214 mm, with the ridges upright

      {how_to_mount}

      step  panel     left   bottom    width   height  lenses
         1  r1c1      0.00     0.00  2999.63  1199.97    4738
         2  r1c2   2999.63     0.00  3000.27  1199.97    4739
         3  r2c1      0.00  1199.97  2999.63  1200.01    4738
         4  r2c2   2999.63  1199.97  3000.27  1200.01    4739

      """
    expect run_command("plan --views 12 --dpi 720 --lpi 40.12 --wall 6000x2400 --panels 2x2")
      == CommandResult { stdout: expected }
  })
}

test "a wall is aimed at its middle by default" with scenarios {
  with_tool(() => {
    expected = """
      Picture  5999.90 x 2399.96 mm, 141730 x 56692 dots at 600 dpi
      Lenses   9477, each 15000/1003 (14.9551) dots wide
      Views    12, each with 1250/1003 (1.2463) dots per lens
      Visitor  3000.00 mm from the wall, 2999.95 mm from its left edge
      Sheet    40.1269 lpi
      Walk     3703.64 mm shows every view once
      Order    sheets of at least 1215 x 1214 mm, with the ridges upright

      {how_to_mount}

      step  panel     left   bottom    width   height  lenses
         1  r1c1      0.00     0.00  1200.02  1199.98    1895
         2  r1c2   1200.02     0.00  1199.52  1199.98    1895
         3  r1c3   2399.54     0.00  1200.15  1199.98    1896
         4  r1c4   3599.69     0.00  1199.56  1199.98    1895
         5  r1c5   4799.25     0.00  1200.66  1199.98    1896
         6  r2c1      0.00  1199.98  1200.02  1199.98    1895
         7  r2c2   1200.02  1199.98  1199.52  1199.98    1895
         8  r2c3   2399.54  1199.98  1200.15  1199.98    1896
         9  r2c4   3599.69  1199.98  1199.56  1199.98    1895
        10  r2c5   4799.25  1199.98  1200.66  1199.98    1896

      """
    job = "plan --views 12 --dpi 600 --lpi 40.12 --wall 6000x2400 --panels 5x2"
    expect run_command("{job} --distance 3000 --thickness 0.8")
      == CommandResult { stdout: expected }
  })
}

test "an aimed cut that's halfway across a dot goes left" with scenarios {
  with_tool(() => {
    expected = """
      Picture  8.10 x 5.00 mm, 81 x 50 dots at 254 dpi
      Lenses   9, each 9 dots wide
      Views    3, each with 3 dots per lens
      Visitor  100.00 mm from the wall, 0.00 mm from its left edge
      Sheet    33.8667 lpi
      Walk     4.50 mm shows every view once
      Order    sheets of at least 21 x 21 mm, with the ridges upright

      {how_to_mount}

      step  panel  left  bottom  width  height  lenses
         1  r1c1   0.00    0.00   2.20    5.00       3
         2  r1c2   2.20    0.00   2.30    5.00       3
         3  r1c3   4.50    0.00   3.60    5.00       3

      """
    job = "plan --views 3 --dpi 254 --pitch 0.9 --wall 8.1x5 --panels 3x1"
    expect run_command("{job} --distance 100 --thickness 20 --index 1 --spot 0 --bench 250")
      == CommandResult { stdout: expected }
  })
}

test "a wall can be aimed from its right edge" with scenarios {
  with_tool(() => {
    expected = """
      Picture  2999.74 x 1000.00 mm, 70860 x 23622 dots at 600 dpi
      Lenses   2362, each 30 dots wide
      Views    30, each with 1 dots per lens
      Visitor  2000.00 mm from the wall, 3000.00 mm from its left edge
      Sheet    20.0221 lpi
      Walk     1146.85 mm shows every view once
      Order    sheets of at least 1017 x 1014 mm, with the ridges upright

      {how_to_mount}

      step  panel     left  bottom    width   height  lenses
         1  r1c1      0.00    0.00  1001.69  1000.00     787
         2  r1c2   1001.69    0.00   998.39  1000.00     787
         3  r1c3   2000.08    0.00   999.66  1000.00     788

      """
    job = "plan --views 30 --dpi 600 --lpi 20 --wall 3000x1000 --panels 3x1"
    expect run_command("{job} --distance 2000 --thickness 3.3 --index 1.49 --spot 3000")
      == CommandResult { stdout: expected }
  })
}

test "an aimed plan is exact along a kilometer" with scenarios {
  with_tool(() => {
    expected = """
      Picture  999999.99 x 1000.00 mm, 392637793 x 392637 dots at 9973 dpi
      Lenses   157528919, each 9973000000/4001234567 (2.4925) dots wide
      Views    2, each with 4986500000/4001234567 (1.2462) dots per lens
      Visitor  99991.00 mm from the wall, 7.00 mm from its left edge
      Sheet    4001.6349 lpi
      Walk     63.45 mm shows every view once
      Order    sheets of at least 333414 x 1014 mm, with the ridges upright

      {how_to_mount}

      step  panel       left  bottom      width   height    lenses
         1  r1c1        0.00    0.00  333299.98  1000.00  52509639
         2  r1c2   333299.98    0.00  333299.99  1000.00  52509640
         3  r1c3   666599.97    0.00  333400.02  1000.00  52509640

      """
    job = "plan --views 2 --dpi 9973 --lpi 4001.234567 --wall 1000000x1000 --panels 3x1"
    expect run_command("{job} --distance 99991 --thickness 19.997 --index 1.999 --spot 7")
      == CommandResult { stdout: expected }
  })
}

test "an aimed plan's figures round a half up" with scenarios {
  with_tool(() => {
    // The picture's middle is at 0.625 mm, and the walk is 3.125 mm.
    lengths = run_command("plan --views 2 --dpi 508 --pitch 0.625 --wall 1.25x1 {close_up}").stdout
    expect lengths.contains(" 0.63 mm from its left edge") and lengths.contains("Walk     3.13 mm")

    // The sheet has 10.00005 lenses to the inch.
    job = "plan --views 2 --dpi 100 --lpi 10 --wall 9x9 --distance 200 --thickness 0.001 --index 1"
    expect run_command(job).stdout.contains("Sheet    10.0001 lpi")
  })
}

test "a plan gives its bleed after the views, and the same table as without it" with scenarios {
  with_tool(() => {
    expected = """
      Picture  5999.90 x 2399.96 mm, 141730 x 56692 dots at 600 dpi
      Lenses   9477, each 15000/1003 (14.9551) dots wide
      Views    12, each with 1250/1003 (1.2463) dots per lens
      Bleed    0.51 mm past each seam
      Order    sheets of at least 1216 x 1214 mm, with the ridges upright

      {how_to_mount}

      step  panel     left   bottom    width   height  lenses
         1  r1c1      0.00     0.00  1199.73  1199.98    1895
         2  r1c2   1199.73     0.00  1199.73  1199.98    1895
         3  r1c3   2399.45     0.00  1200.36  1199.98    1896
         4  r1c4   3599.82     0.00  1199.73  1199.98    1895
         5  r1c5   4799.54     0.00  1200.36  1199.98    1896
         6  r2c1      0.00  1199.98  1199.73  1199.98    1895
         7  r2c2   1199.73  1199.98  1199.73  1199.98    1895
         8  r2c3   2399.45  1199.98  1200.36  1199.98    1896
         9  r2c4   3599.82  1199.98  1199.73  1199.98    1895
        10  r2c5   4799.54  1199.98  1200.36  1199.98    1896

      """
    job = "plan --views 12 --dpi 600 --wall 6000x2400 --panels 5x2 --lpi 40.12"
    expect run_command("{job} --bleed 0.5") == CommandResult { stdout: expected }
  })
}

test "an aimed plan gives its bleed after the walk" with scenarios {
  with_tool(() => {
    expected = """
      Picture  2999.61 x 1199.98 mm, 70857 x 28346 dots at 600 dpi
      Lenses   4738, each 15000/1003 (14.9551) dots wide
      Views    12, each with 1250/1003 (1.2463) dots per lens
      Visitor  3000.00 mm from the wall, 1499.81 mm from its left edge
      Sheet    40.1269 lpi
      Walk     3703.64 mm shows every view once
      Bleed    0.34 mm past each seam
      Order    sheets of at least 1015 x 1214 mm, with the ridges upright

      {how_to_mount}

      step  panel     left  bottom    width   height  lenses
         1  r1c1      0.00    0.00   999.74  1199.98    1579
         2  r1c2    999.74    0.00   999.49  1199.98    1579
         3  r1c3   1999.23    0.00  1000.38  1199.98    1580

      """
    job = "plan --views 12 --dpi 600 --wall 3000x1200 --panels 3x1 --lpi 40.12"
    expect run_command("{job} --distance 3000 --thickness 0.8 --bleed 0.3")
      == CommandResult { stdout: expected }
  })
}

test "a bleed that's a whole number of dots isn't rounded up" with scenarios {
  with_tool(() => {
    expected = """
      Picture  200.00 x 100.00 mm, 2000 x 1000 dots at 254 dpi
      Lenses   200, each 10 dots wide
      Views    2, each with 5 dots per lens
      Bleed    0.30 mm past each seam
      Order    sheets of at least 117 x 66 mm, with the ridges upright

      {how_to_mount}

      step  panel    left  bottom   width  height  lenses
         1  r1c1     0.00    0.00  100.00   50.00     100
         2  r1c2   100.00    0.00  100.00   50.00     100
         3  r2c1     0.00   50.00  100.00   50.00     100
         4  r2c2   100.00   50.00  100.00   50.00     100

      """
    job = "plan --views 2 --dpi 254 --wall 200x100 --panels 2x2 --pitch 1"
    expect run_command("{job} --bleed 0.3") == CommandResult { stdout: expected }
  })
}

test "a wall of one panel shows its bleed, rounded up to a dot" with scenarios {
  with_tool(() => {
    expected = """
      Picture  200.00 x 100.00 mm, 2000 x 1000 dots at 254 dpi
      Lenses   200, each 10 dots wide
      Views    2, each with 5 dots per lens
      Bleed    0.40 mm past each seam
      Order    sheets of at least 217 x 116 mm, with the ridges upright

      {how_to_mount}

      step  panel  left  bottom   width  height  lenses
         1  r1c1   0.00    0.00  200.00  100.00     200

      """
    job = "plan --views 2 --dpi 254 --wall 200x100 --panels 1x1 --pitch 1"
    expect run_command("{job} --bleed 0.301") == CommandResult { stdout: expected }
  })
}

test "a bleed of 0 has no line in the plan" with scenarios {
  with_tool(() => {
    expected = """
      Picture  200.00 x 100.00 mm, 2000 x 1000 dots at 254 dpi
      Lenses   200, each 10 dots wide
      Views    2, each with 5 dots per lens
      Order    sheets of at least 117 x 116 mm, with the ridges upright

      {how_to_mount}

      step  panel    left  bottom   width  height  lenses
         1  r1c1     0.00    0.00  100.00  100.00     100
         2  r1c2   100.00    0.00  100.00  100.00     100

      """
    job = "plan --views 2 --dpi 254 --wall 200x100 --panels 2x1 --pitch 1"
    expect run_command("{job} --bleed 0") == CommandResult { stdout: expected }
  })
}

test "the sheets to order cover the frame, which goes around the bleed" with scenarios {
  with_tool(() => {
    // The frame of r1c2 is 116.25 x 113.20 mm, and a lens is 0.63.
    expected = """
      Picture  199.43 x 99.99 mm, 4711 x 2362 dots at 600 dpi
      Lenses   315, each 15000/1003 (14.9551) dots wide
      Views    2, each with 7500/1003 (7.4776) dots per lens
      Visitor  3000.00 mm from the wall, 99.72 mm from its left edge
      Sheet    40.1269 lpi
      Walk     3703.64 mm shows every view once
      Bleed    3.01 mm past each seam
      Order    sheets of at least 117 x 114 mm, with the ridges upright

      {how_to_mount}

      step  panel   left  bottom   width  height  lenses
         1  r1c1    0.00    0.00   99.40   99.99     157
         2  r1c2   99.40    0.00  100.03   99.99     158

      """
    job = "plan --views 2 --dpi 600 --lpi 40.12 --wall 200x100"
    expect run_command("{job} --panels 2x1 --distance 3000 --thickness 0.8 --bleed 3")
      == CommandResult { stdout: expected }
  })
}

test "a sheet that comes to a whole number of mm isn't rounded up" with scenarios {
  with_tool(() => {
    expected = """
      Picture  200.00 x 100.40 mm, 2000 x 1004 dots at 254 dpi
      Lenses   500, each 4 dots wide
      Views    2, each with 2 dots per lens
      Order    sheets of at least 216 x 116 mm, with the ridges upright

      {how_to_mount}

      step  panel  left  bottom   width  height  lenses
         1  r1c1   0.00    0.00  200.00  100.40     500

      """
    job = "plan --views 2 --dpi 254 --pitch 0.4 --wall 200x100.4"
    expect run_command("{job}") == CommandResult { stdout: expected }
  })
}

test "a sheet that's one dot over a whole number of mm is rounded up" with scenarios {
  with_tool(() => {
    expected = """
      Picture  200.00 x 100.50 mm, 2000 x 1005 dots at 254 dpi
      Lenses   400, each 5 dots wide
      Views    2, each with 5/2 (2.5000) dots per lens
      Order    sheets of at least 217 x 117 mm, with the ridges upright

      {how_to_mount}

      step  panel  left  bottom   width  height  lenses
         1  r1c1   0.00    0.00  200.00  100.50     400

      """
    job = "plan --views 2 --dpi 254 --pitch 0.5 --wall 200x100.5"
    expect run_command("{job}") == CommandResult { stdout: expected }
  })
}

test "the sheets to order fit the middle panel, which has a bleed on every side" with scenarios {
  with_tool(() => {
    expected = """
      Picture  300.00 x 150.00 mm, 3000 x 1500 dots at 254 dpi
      Lenses   300, each 10 dots wide
      Views    2, each with 5 dots per lens
      Bleed    2.00 mm past each seam
      Order    sheets of at least 121 x 70 mm, with the ridges upright

      {how_to_mount}

      step  panel    left  bottom   width  height  lenses
         1  r1c1     0.00    0.00  100.00   50.00     100
         2  r1c2   100.00    0.00  100.00   50.00     100
         3  r1c3   200.00    0.00  100.00   50.00     100
         4  r2c1     0.00   50.00  100.00   50.00     100
         5  r2c2   100.00   50.00  100.00   50.00     100
         6  r2c3   200.00   50.00  100.00   50.00     100
         7  r3c1     0.00  100.00  100.00   50.00     100
         8  r3c2   100.00  100.00  100.00   50.00     100
         9  r3c3   200.00  100.00  100.00   50.00     100

      """
    job = "plan --views 2 --dpi 254 --pitch 1 --wall 300x150"
    expect run_command("{job} --panels 3x3 --bleed 2") == CommandResult { stdout: expected }
  })
}

test "the sheets to order have no room for a bleed beyond the picture" with scenarios {
  with_tool(() => {
    expected = """
      Picture  12.00 x 6.00 mm, 120 x 60 dots at 254 dpi
      Lenses   12, each 10 dots wide
      Views    2, each with 5 dots per lens
      Bleed    10.00 mm past each seam
      Order    sheets of at least 29 x 22 mm, with the ridges upright

      {how_to_mount}

      step  panel  left  bottom  width  height  lenses
         1  r1c1   0.00    0.00   4.00    3.00       4
         2  r1c2   4.00    0.00   4.00    3.00       4
         3  r1c3   8.00    0.00   4.00    3.00       4
         4  r2c1   0.00    3.00   4.00    3.00       4
         5  r2c2   4.00    3.00   4.00    3.00       4
         6  r2c3   8.00    3.00   4.00    3.00       4

      """
    job = "plan --views 2 --dpi 254 --pitch 1 --wall 12x6"
    expect run_command("{job} --panels 3x2 --bleed 10") == CommandResult { stdout: expected }
  })
}

test "a spacing means the same in either unit" with scenarios {
  with_tool(() => {
    by_lpi = run_command("plan --views 4 --dpi 600 --wall 900x600 --lpi 40")
    expect by_lpi.stdout.contains("each 15 dots wide")
    expect run_command("plan --views 4 --dpi 600 --wall 900x600 --pitch 0.635") == by_lpi
  })
}

test "a plan is refused if a view would get less than a dot" with scenarios {
  with_tool(() => {
    job = "plan --views 12 --dpi 720 --wall 900x600"
    expect run_command("{job} --lpi 60").exit_code == 0
    expect run_command("{job} --lpi 60.000001") == refusal(
      1,
      "each of 12 views would get less than one dot per lens: there's only room for 11",
    )
  })
}

const with_lpi = "--lpi 40.12 --panels 2x2"
const with_aim = "--lpi 40.12 --distance 3000 --thickness 0.8"

// The `wrong` options follow those that are `right`.
table BadOption   | right: Str | wrong: Str           | message: Str {
  no_spacing      | ""         | ""                   | "give the spacing by either --lpi or --pitch"
  two_spacings    | with_lpi   | "--pitch 1"          | "give the spacing by either --lpi or --pitch"
  zero_lpi        | ""         | "--lpi 0"            | "--lpi: has to be from 0.01 to 10000"
  inexact         | ""         | "--lpi 40.1234567"   | "--lpi has to be a number with at most 6 decimal places"
  no_panels       | with_lpi   | "--panels 0x1"       | "--panels must be columns and rows, such as 5x2"
  no_height       | with_lpi   | "--wall 900"         | "--wall must be a size in mm such as 6000x2400, with no side over 1000000"
  too_near        | with_aim   | "--distance 99"      | "--distance: has to be from 100 to 100000"
  too_far         | with_aim   | "--distance 100001"  | "--distance: has to be from 100 to 100000"
  not_whole       | with_aim   | "--distance 3000.5"  | "--distance has to be an integer"
  too_thin        | with_aim   | "--thickness 0"      | "--thickness: has to be from 0.001 to 20"
  too_thick       | with_aim   | "--thickness 20.001" | "--thickness: has to be from 0.001 to 20"
  too_exact       | with_aim   | "--thickness 0.8001" | "--thickness has to be a number with at most 3 decimal places"
  low_index       | with_aim   | "--index 0.999"      | "--index: has to be from 1 to 2"
  high_index      | with_aim   | "--index 2.001"      | "--index: has to be from 1 to 2"
  exact_index     | with_aim   | "--index 1.5601"     | "--index has to be a number with at most 3 decimal places"
  left_of_wall    | with_aim   | "--spot -1"          | "--spot: has to be from 0 to the wall's width"
  right_of_wall   | with_aim   | "--spot 6001"        | "--spot: has to be from 0 to the wall's width"
  exact_spot      | with_aim   | "--spot 0.5"         | "--spot has to be an integer"
  near_bench      | with_aim   | "--bench 99"         | "--bench: has to be from 100 to 100000"
  far_bench       | with_aim   | "--bench 100001"     | "--bench: has to be from 100 to 100000"
  negative_bleed  | with_lpi   | "--bleed -0.001"     | "--bleed: has to be from 0 to 10"
  wide_bleed      | with_lpi   | "--bleed 10.001"     | "--bleed: has to be from 0 to 10"
  exact_bleed     | with_lpi   | "--bleed 0.0005"     | "--bleed has to be a number with at most 3 decimal places"
  bleed_with_unit | with_lpi   | "--bleed 3mm"        | "--bleed has to be a number with at most 3 decimal places"
}

test "a wrong option is named" with scenarios {
  (bad, command) = (each(BadOption.all), each("plan --views 4", "weave a b --out job"))
  with_tool(() => {
    cap_disk()
    expect run_command("{command} --dpi 600 --wall 6000x2400 {bad.right} {bad.wrong}")
      == refusal(2, "{bad.message} (see --help)")
  })
}

test "a plan needs two views" with scenarios {
  with_tool(() => {
    expect run_command("plan --views 1 {six_meter_job}")
      == refusal(2, "--views: has to be at least 2 (see --help)")
  })
}

test "any option for aiming needs both the distance and the thickness" with scenarios {
  given = each(
    "--distance 3000",
    "--thickness 0.8",
    "--index 1.56",
    "--spot 0",
    "--bench 1500",
    "--distance 3000 --bench 1500",
    "--thickness 0.8 --index 1.5 --spot 6001",
  )
  with_tool(() => {
    expect run_command("plan --views 12 {six_meter_job} {given}")
      == refusal(2, "aiming a wall needs both --distance and --thickness (see --help)")
  })
}

test "--help describes the bleed" with scenarios {
  command = each("plan", "weave")
  with_tool(() => {
    help = run_command("{command} --help").stdout
    expect help.contains("--bleed MM") and help.contains("how far to print past each seam")
  })
}

test "the spot can be beyond the picture, but not beyond the wall" with scenarios {
  with_tool(() => {
    // These pictures are 200.15 and 199.14 mm wide.
    for width in ["200.5", "200"] {
      job =
        "weave a b --dpi 100 --lpi 25 --wall {width}x5 --panels 3x1 --distance 500 --thickness 3"
      before = files_on_disk()
      expect run_command("{job} --spot 201 --out {width}")
        == refusal(2, "--spot: has to be from 0 to the wall's width (see --help)")
      expect files_on_disk() == before
      expect run_command("{job} --spot 200 --bench 300 --out {width}") == CommandResult {}
    }
  })
}

test "the largest numbers don't overflow" with scenarios {
  spacing = each("--lpi 0.01", "--lpi 5000", "--pitch 1000", "--pitch 0.00508")
  aiming = each(
    "",
    close_up,
    "--distance 100000 --thickness 0.001 --index 2 --spot 0",
    "--distance 100000 --thickness 20 --index 2 --spot 1000000",
  )
  bleed = each("", "--bleed 10")
  with_tool(() => {
    job = "plan --dpi 10000 --wall 1000000x1000000 --panels 3x3 {spacing} {aiming} {bleed}"
    expect run_command("{job} --views 2").exit_code == 0
    expect run_command("{job} --views {Int.max_value()}").exit_code == 1
  })
}

// Finds the picture on a print as an installer would, between the crop marks, and returns its rows.
fn trimmed(print: Print) -> List<List<u8>> {
  sketch = print.sketch()
  (left, right) = between_marks(sketch[sketch.size - 1])
  (top, bottom) = between_marks(sketch.map(row => row[0]))
  List.filled_by(bottom - top, y => copy print.dots(top + y, left, right))
}

fn between_marks(edge: [u8]) -> (Int, Int) {
  start = (edge.find_bytes("#.") else panic("no crop marks")) + 1
  (start, start + (edge[start..].find('#') else panic("only one crop mark")))
}

table Sliver | views: Int | columns: Int | width: Int | height: Int | job: Str {
  six        | 12         | 6            | 90         | 47          | "--dpi 600 --lpi 40.12 --wall 4x2 --panels 6x1 --distance 100 --thickness 20"
  eight      | 6          | 8            | 108        | 10          | "--dpi 254 --pitch 1.2 --wall 10.8x1 --panels 8x1 --distance 100 --thickness 20 --index 1 --spot 1 --bleed 0"
}

test "an aimed panel can be too narrow to show every view" with scenarios {
  wall = each(Sliver.all)
  with_tool(() => {
    cap_disk()
    write_file("a.ppm", "P6 1 1 255 abc")
    expect run_command("weave {"a.ppm ".repeat(wall.views)}{wall.job} --out job")
      == CommandResult {}
    expect files_on_disk().count(name => name.ends_with(".tif")) == wall.columns

    panels = List.filled_by(wall.columns, column => trimmed(print_at("job/r1c{column + 1}.tif")))
    for y in 0..wall.height {
      expect panels.flat_map(panel => panel[y]) == "abc".repeat(wall.width).bytes
    }

    expect panels.all(panel => panel.size == wall.height)
  })
}

test "however the wall is divided, its trimmed panels are the unsplit picture" with scenarios {
  (columns, rows) = each((1, 1), (3, 2), (17, 1), (1, 11))
  aiming: Text = each("", "{close_up}", "{close_up} --spot 0", "{close_up} --spot 40 --bench 900")
  with_tool(() => {
    expect run_command("weave a b c {small_job} --panels {columns}x{rows} {aiming} -o job")
      == CommandResult {}

    var picture = List<List<u8>>()
    for row in reverse 0..rows {
      panels =
        List.filled_by(columns, column => trimmed(print_at("job/r{row + 1}c{column + 1}.tif")))
      for y in 0..panels[0].size { picture.push(panels.flat_map(panel => panel[y])) }
    }

    unsplit = Model {
      views: sample_views(),
      numerator: 500,
      denominator: 113,
      lenses: 17,
      height: 11,
    }

    expect picture == List.filled_by(11, y => unsplit.row(y))
  })
}

test "each print goes on past its cuts with the unsplit picture, and no further" with scenarios {
  (columns, rows) = each((3, 3), (17, 1), (1, 11))
  (mm, bleed) = each(("0.001", 1), ("1.1", 3), ("10", 20))
  aiming: Text = each("", "{close_up} --spot 0")
  unsplit = Model {
    views: sample_views(),
    numerator: 500,
    denominator: 113,
    lenses: 17,
    height: 11,
  }

  with_tool(() => {
    job = "weave a b c {small_job} --panels {columns}x{rows} {aiming}"
    expect run_command("{job} -o plain") == CommandResult {}
    expect run_command("{job} --bleed {mm} -o job") == CommandResult {}

    var top = 0
    for row in reverse 1..=rows {
      var left = 0
      height = trimmed(print_at("plain/r{row}c1.tif")).size
      for column in 1..=columns {
        print = print_at("job/r{row}c{column}.tif")
        kept = trimmed(print_at("plain/r{row}c{column}.tif"))
        expect trimmed(print) == kept

        // The picture is 75 dots by 11, and the margin is 24.
        width = kept[0].size / 3
        (from_x, to_x) = (max(left - bleed, 0), min(left + width + bleed, 75))
        (from_y, to_y) = (max(top - bleed, 0), min(top + height + bleed, 11))
        expect print.height == to_y - from_y + 48
        for y in from_y..to_y {
          expect print.dots(24 + y - from_y, 24, 24 + to_x - from_x)
            == unsplit.row(y)[from_x * 3..to_x * 3]
        }

        expect print.sketch().sum(line => line.count("o")) == (to_x - from_x) * (to_y - from_y)
        left += width
      }

      top += height
    }
  })
}

test "a bleed is whole beside the crop marks, where the views' rows don't change" with scenarios {
  with_tool(() => {
    cap_disk()
    write_file("a.ppm", "P6 1 1 255 z00")
    write_file("b.ppm", "P6 1 1 255 00z")
    job = "--dpi 254 --pitch 1 --wall 20x10 --panels 2x2 --bleed 0.4"
    expect run_command("weave a.ppm b.ppm {job} --out job") == CommandResult {}

    // Each picture is 104 dots by 54, in a margin of 144.
    unsplit = ("00z".repeat(5) + "z00".repeat(5)).repeat(20)
    for (name, left) in [("r1c1", 0), ("r1c2", 96), ("r2c1", 0), ("r2c2", 96)] {
      print = print_at("job/{name}.tif")
      for y in 144..198 {
        expect print.dots(y, 144, 248) == unsplit.bytes[left * 3..(left + 104) * 3]
      }

      for y in [143, 198] { expect print.dots(y, 144, 248).all(byte => byte == 255) }
    }
  })
}

test "a bleed changes no print if it's 0, or if there's no seam" with scenarios {
  (columns, bleed) = each((2, 0), (1, 10))
  with_tool(() => {
    job = "weave a b c {small_job} --panels {columns}x1"
    expect run_command("{job} -o plain") == CommandResult {}
    expect run_command("{job} --bleed {bleed} -o job") == CommandResult {}
    for column in 1..=columns {
      expected = bytes_at("plain/r1c{column}.tif")
      expect read_file_bytes("job/r1c{column}.tif") == expected
    }
  })
}

test "a bleed changes just its own lines of mounting.txt, and the sheets' size" with scenarios {
  (aiming, size, larger) = each(("", "37 x 17", "38 x 18"), (close_up, "36 x 17", "37 x 18"))
  with_tool(() => {
    job = "weave a b c {small_job} --panels 2x2 {aiming}"
    expect run_command("{job} -o plain") == CommandResult {}
    expect run_command("{job} --bleed 0 -o zero") == CommandResult {}
    expect run_command("{job} --bleed 1 -o job") == CommandResult {}
    plain = text_at("plain/mounting.txt")
    expect read_file("zero/mounting.txt") == plain

    order = "Order    sheets of at least"
    warning = "The margin starts where the bleed ends, so find the cuts by the crop marks alone."
    expected = plain
      .replace("{order} {size}", "Bleed    1.02 mm past each seam\n{order} {larger}")
      .replace("where the marks are.\n2. ", "where the marks are.\n   {warning}\n2. ")
    expect read_file("job/mounting.txt") == expected
  })
}

test "each print is labeled with its own name and step" with scenarios {
  // With the long name, the unfinished folder isn't in its usual place.
  out: Text = if each(true, false) { "job" } else { "x".repeat(250) }
  with_tool(() => {
    expect run_command("weave a b --dpi 50 --lpi 10 --wall 150x2 --panels 3x2 -o {out}")
      == CommandResult {}
    for step, name in ["r1c1", "r1c2", "r1c3", "r2c1", "r2c2", "r2c3"] {
      label = print_at("{out}/{name}.tif").sketch()[1..8].map(row => copy row[27..93])
      expect label == lettering("^ {name.upper_ascii()}  {step + 1}/6")
    }
  })
}

fn lettering(text: Str) -> List<Text> {
  List.filled_by(7, y => {
    var row = ""
    for x in 0..6 * text.size {
      row.push(if x % 6 < 5 and font.is_inked(text[x / 6], x % 6, y) { '#' } else { '.' })
    }

    row
  })
}

test "a job's folder has its plan and instructions" with scenarios {
  with_tool(() => {
    expect run_command("weave a b c {small_job} --panels 2x2 -o job") == CommandResult {}
    planned = run_command("plan --views 3 {small_job} --panels 2x2").stdout
    mounting = text_at("job/mounting.txt")
    expect mounting.starts_with(planned) and mounting.contains("a margin of 12.19 mm (24 dots)")
  })
}

test "only an aimed job's instructions say where to put the eye" with scenarios {
  (option, bench) = each(("--bench 1500", 1500), ("", 3000))
  unaimed = """
    2. Lay the lens sheet over the picture and its frame of lines. Turn and slide it until
       the whole frame looks black from straight ahead, and then bond it.
    3. Copy
    """
  aimed = """
    2. Lay the lens sheet over the picture and its frame of lines. With one eye {bench} mm
       straight in front of the picture's middle, turn and slide the sheet until the
       whole frame looks black, and then bond it.
    3. Copy
    """
  expect plan.instructions(50, none, 0).contains(unaimed)
  with_tool(() => {
    job = "{small_job} --panels 2x2 --distance 3000 --thickness 0.8 {option}"
    expect run_command("weave a b c {job} -o job") == CommandResult {}
    planned = run_command("plan --views 3 {job}").stdout
    mounting = text_at("job/mounting.txt")
    expect planned.contains("Visitor  3000.00 mm") and mounting.starts_with(planned)
    expect mounting.ends_with(plan.instructions(50, none, 0).replace(unaimed, aimed))
  })
}

test "mounting.txt lists the views between its table and its instructions" with scenarios {
  with_tool(() => {
    write_file("view1.ppm", "P6\n2 1\n255\nabcdef")
    write_file("view10.ppm", "P6 1 1 255\nghi")
    write_file("view2.ppm", "P6\n# made by hand\n1 2\n255\njklmno")
    expect run_command("weave view1.ppm view10.ppm view2.ppm {tiny_job} --out job")
      == CommandResult {}

    planned = run_command("plan --views 3 {tiny_job}").stdout
    list = """
      The views, as a visitor sees them from left to right. Check this order before printing.
      view 1: "view1.ppm"
      view 2: "view10.ppm"
      view 3: "view2.ppm"
      """
    expect read_file("job/mounting.txt") == "{planned}\n{list}\n\n{plan.instructions(100, none, 0)}"
  })
}

// Returns what follows each view's number in job/mounting.txt.
fn listed_views() -> List<Text> {
  mounting = text_at("job/mounting.txt")
  var names = List<Text>()
  for line in mounting.lines() {
    if line.strip_prefix("view {names.size + 1}: ") is some(name) { names.push(name) }
  }

  names
}

type Sample = a | b | c
type Samples = List<Sample> where 2 <= it.size <= 12

test "the views are listed and woven in the order given" (given: Samples) with scenarios {
  names = given.map(sample => sample.name)
  with_tool(() => {
    expect run_command("weave {names.join(" ")} --dpi 50 --lpi 4 --wall 13x2 -o job")
      == CommandResult {}
    expect listed_views() == names.map(name => "\"{name}\"")

    views = given.map(sample => sample_views()[Int(sample)])
    unsplit = Model { views, numerator: 25, denominator: 2, lenses: 2, height: 3 }
    expect trimmed(print_at("job/r1c1.tif")) == List.filled_by(3, y => unsplit.row(y))
  })
}

table OddName | typed: Str       | listed: Str {
  accented    | "vue é.ppm"      | `"vue é.ppm"`
  line_break  | "x\r\nview 3: y" | `"x\x0d\x0aview 3: y"`
  separator   | "x\u{2028}y"     | `"x\xe2\x80\xa8y"`
  quotes      | `"x"\x0a`        | `"\x22x\x22\x5cx0a"`
}

test "a view's name takes one line, and is written as in an error" with scenarios {
  name = each(OddName.all)
  command = "weave a {shlex.quote(name.typed)} {tiny_job} -o job"
  with_tool(() => {
    expect run_command(command) == refusal(1, "{name.listed}: no such file or folder")
    write_file(name.typed, "P6 1 1 255 abc")
    expect run_command(command) == CommandResult {}
    expect listed_views() == [`"a"`, name.listed]
  })
}

test "a view's path is listed whole, and as it was typed" with scenarios {
  path = "{"./".repeat(each(1, 2, 600))}b"
  with_tool(() => {
    expect run_command("weave a {path} {tiny_job} -o job") == CommandResult {}
    expect listed_views() == [`"a"`, "\"{path}\""]
  })
}

table BadJob | arguments: Str      | exit_code: u8 | message: Str {
  crowded    | "a b c a b"         | 1             | "each of 5 views would get less than one dot per lens: there's only room for 4"
  narrow     | "a b --panels 18x1" | 1             | "a panel would have no whole lens: the wall only has 17 in all"
  missing    | "a x"               | 1             | `"x": no such file or folder`
  not_ppm    | "a notes"           | 1             | `"notes": it isn't a binary PPM (P6) picture`
  one_view   | "a"                 | 2             | "PICTURES: at least two are needed (see --help)"
}

test "a job that's refused says why, and saves nothing" with scenarios {
  (bad, aiming, bleed) = (each(BadJob.all), each("", close_up), each("", "--bleed 10"))
  with_tool(() => {
    write_file("notes", "hello")
    expect run_command("weave {bad.arguments} {small_job} {aiming} {bleed} -o job")
      == refusal(bad.exit_code, bad.message)
    expect read_file_bytes("job/r1c1.tif") is none and read_file("job/mounting.txt") is none
  })
}

table Spare      | file: Str                        | wanted: Int | found: Int {
  blank_line     | "P6\n2 1\n255\n\nabcdef"         | 6           | 7
  comment_line   | "P6\n2 1\n255\n# note\nabcdef"   | 6           | 13
  rgba           | "P6\n2 2\n255\nabc~def~ghi~jkl~" | 12          | 16
  line_end       | "P6 1 1 255 abc\n"               | 3           | 4
  second_picture | "P6 1 1 255\nabcP6 1 1 255\ndef" | 3           | 17
}

test "a view with bytes to spare is refused, if it's the first that's bad" with scenarios {
  (spare, views) = (each(Spare.all), each("x.ppm a", "a x.ppm", "a x.ppm short.ppm"))
  with_tool(() => {
    write_file("x.ppm", spare.file)
    write_file("short.ppm", "P6\n2 1\n255\nabc")
    before = files_on_disk()
    counts = "its header calls for {spare.wanted} bytes of pixels, and it has {spare.found}"
    expect run_command("weave {views} {tiny_job} --out job")
      == refusal(1, "\"x.ppm\": it has bytes to spare: {counts}")
    expect files_on_disk() == before
  })
}

test "a view whose header ends in CR LF is refused for that, and not for its size" with scenarios {
  with_tool(() => {
    write_file("x.ppm", "P6\r\n2 1\r\n255\r\nabcdef")
    reason = "its header has to end in one LF straight after the 255, and not in CR LF or blanks"
    expect run_command("weave a x.ppm {tiny_job} --out job") == refusal(1, "\"x.ppm\": {reason}")
  })
}

test "views of the right size are woven, even if their pixels look like a header" with scenarios {
  with_tool(() => {
    write_file("x.ppm", "P6\n1 1\n255\n\n\n\n")
    write_file("y.ppm", "P6 1 1 255\r\n# ")
    expect run_command("weave x.ppm y.ppm {tiny_job} --out job") == CommandResult {}
    expect trimmed(print_at("job/r1c1.tif"))[0] == "\n# \n# \n\n\n\n\n\n".repeat(19).bytes
  })
}

test "neither an earlier job nor a view is overwritten" with scenarios {
  with_tool(() => {
    expect run_command("weave a b {small_job} -o job") == CommandResult {}
    before = (read_file_bytes("job/r1c1.tif"), read_file_bytes("a"))
    for out in ["job", "a"] {
      expect run_command("weave b a {small_job} -o {out}")
        == refusal(1, "couldn't create {out}: it already exists")
    }

    expect (read_file_bytes("job/r1c1.tif"), read_file_bytes("a")) == before
  })
}

test "whatever fails, a job's folder is complete or isn't there" with scenarios {
  with_tool(() => check_all_or_nothing("weave a b {small_job} --panels 2x1 -o job"))
}

test "a calibration, or a job with a very long name, is all or nothing" with scenarios {
  command: Text = if each(true, false) {
    "calibrate --dpi 50 --lpi 10 --strips 2 --length 10 -o strips"
  } else {
    "weave a b {small_job} --panels 2x1 -o {"x".repeat(250)}"
  }

  with_tool(() => check_all_or_nothing(command))
}

test "whenever Ctrl-C comes, a job is either finished or leaves nothing" with scenarios {
  // The longest delays come after the job has ended.
  delay = 10ms * each(0..40)
  with_tool(() => {
    cap_disk()
    job = "weave a b {small_job} --panels 2x1"
    expect run_command("{job} -o whole") == CommandResult {}
    before = files_on_disk()

    scenarios.set_disk_fault(:slow(10ms), optional: true)
    running = scenarios.start_command("{job} -o job")
    scenarios.wait(delay)
    running.signal(:int)
    exit_code = running.wait_for_exit(1m)
    scenarios.set_disk_fault(:ok)

    added = files_on_disk().filter(name => not before.has(name))
    if added.is_empty() {
      expect exit_code == 130 and delay < 390ms
    } else {
      expect added == ["job/mounting.txt", "job/r1c1.tif", "job/r1c2.tif"]
      for name in added {
        expect read_file_bytes(name) == read_file_bytes("whole/{name[4..]}")
      }
    }
  })
}

fn files_on_disk() -> List<Text> { main_host().edit_disk(disk => disk.files.keys().sorted()) }

table Saver | command: Str                                        | files: [Str] {
  weave     | "weave a b --dpi 50 --lpi 10 --wall 6x1 --panels 2x1" | ["mounting.txt", "r1c1.tif", "r1c2.tif"]
  calibrate | "calibrate --dpi 10 --lpi 2 --strips 1 --length 10" | ["instructions.txt", "strips.tif"]
}

type Loss = removed | emptied | shortened

test "whichever file is lost, and whenever, until all are written, the job fails" with scenarios {
  (saver, loss) = (each(Saver.all), each(Loss.all))
  victim = saver.files[each(0..saver.files.size)]
  out: Text = if each(true, false) { "job" } else { "x".repeat(250) }
  with_tool(() => {
    cap_disk()
    expect run_command("{saver.command} -o whole") == CommandResult {}
    before = files_on_disk()

    // The loss comes before each file operation in turn, up to the first after the last write.
    var operation = 0, losses = 0
    loop {
      operation += 1
      (ended, some((was_written, was_lost))) = sim.pause_at_file_operation(
        operation,
        1m,
        () => run_command("{saver.command} -o {out}"),
        _ => (saver.files.all(name => is_written(name)), lose(victim, loss)),
      ) else panic("the job ended before its files were written")

      if was_lost {
        expect ended.exit_code == 1 and ended.stderr.starts_with("interlace: couldn't create ")
        losses += 1
      } else {
        expect ended == CommandResult {}
        io.remove_tree("./{out}")
      }

      expect files_on_disk() == before and not main_host().edit_disk(disk => disk.is_folder(out))
      if was_written { break }
    }

    expect losses > 0
  })
}

fn unfinished_path(name: Str) -> Text? {
  files_on_disk().first_where(path => path.starts_with(".") and path.ends_with("/{name}"))
}

fn is_written(name: Str) -> Bool {
  unfinished_path(name) is some(path) and read_file_bytes(path) == read_file_bytes("whole/{name}")
}

// Returns whether a running job had anything in that file to lose.
fn lose(name: Str, loss: Loss) -> Bool {
  path = unfinished_path(name) else return false
  main_host().edit_disk(disk => {
    edit bytes = disk.files.get(path) else panic("it was just listed")
    had = bytes.size
    match loss {
      :removed => _ = disk.files.swap_remove(path)
      :emptied => bytes.clear()
      :shortened => _ = bytes.pop()
    }

    loss is :removed or had > 0
  })
}

test "two jobs that race for one folder don't mix their panels" with scenarios {
  with_tool(
    () => check_concurrent(
      "weave a b {small_job} --panels 2x1 -o job",
      "weave b c {small_job} -o job",
      busy: ["busy"],
    )
  )
}

test "a disk that fills up is reported, and nothing is saved" with scenarios {
  with_tool(() => {
    main_host().edit_disk(disk => { disk.free_bytes = 5000 })
    expect run_command("weave a b {small_job} -o job")
      == refusal(1, "couldn't create job: the disk is full")
    expect read_file_bytes("job/r1c1.tif") is none and read_file("job/mounting.txt") is none
  })
}

test "a folder with a very long name gets the same files" with scenarios {
  with_tool(() => {
    long_name = "x".repeat(250)
    for out in ["job", long_name] {
      expect run_command("weave a b c {small_job} --panels 2x1 -o {out}") == CommandResult {}
    }

    for name in ["r1c1.tif", "r1c2.tif", "mounting.txt"] {
      expected = bytes_at("job/{name}")
      expect read_file_bytes("{long_name}/{name}") == expected
    }
  })
}
