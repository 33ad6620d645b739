// What `plan` prints.

import server/scenarios { CommandResult, run_command }
import ../main { close_up, refusal, with_tool }

const how_to_mount = """
  Mount the panels in this order. Lengths are in mm, after trimming. Measure each
  position from the wall's bottom left corner, and not from the panel before it.
  """

test "a plan lists the panels in mounting order" with scenarios {
  with_tool(() => {
    expected = """
      Picture  5999.90 x 2399.98 mm, 170076 x 68031 dots at 720 dpi
      Lenses   9477, each 18000/1003 (17.9462) dots wide
      Views    12, each with 1500/1003 (1.4955) dots per lens
      Order    sheets of at least 3015 x 1214 mm, with the ridges upright

      {how_to_mount}

      step  panel     left   bottom    width   height  lenses
         1  r1c1      0.00     0.00  2999.63  1199.97    4738
         2  r1c2   2999.63     0.00  3000.27  1199.97    4739
         3  r2c1      0.00  1199.97  2999.63  1200.01    4738
         4  r2c2   2999.63  1199.97  3000.27  1200.01    4739

      """
    expect run_command("plan --views 12 --dpi 720 --lpi 40.12 --wall 6000x2400 --panels 2x2")
      == CommandResult { stdout: expected }
  })
}

test "columns and rows that can't be equal differ by one lens or one dot" with scenarios {
  with_tool(() => {
    expected = """
      Picture  25.40 x 0.99 mm, 720 x 28 dots at 720 dpi
      Lenses   60, each 12 dots wide
      Views    12, each with 1 dots per lens
      Order    sheets of at least 18 x 15 mm, with the ridges upright

      {how_to_mount}

      step  panel   left  bottom  width  height  lenses
         1  r1c1    0.00    0.00   3.39    0.32       8
         2  r1c2    3.39    0.00   3.81    0.32       9
         3  r1c3    7.20    0.00   3.39    0.32       8
         4  r1c4   10.58    0.00   3.81    0.32       9
         5  r1c5   14.39    0.00   3.39    0.32       8
         6  r1c6   17.78    0.00   3.81    0.32       9
         7  r1c7   21.59    0.00   3.81    0.32       9
         8  r2c1    0.00    0.32   3.39    0.32       8
         9  r2c2    3.39    0.32   3.81    0.32       9
        10  r2c3    7.20    0.32   3.39    0.32       8
        11  r2c4   10.58    0.32   3.81    0.32       9
        12  r2c5   14.39    0.32   3.39    0.32       8
        13  r2c6   17.78    0.32   3.81    0.32       9
        14  r2c7   21.59    0.32   3.81    0.32       9
        15  r3c1    0.00    0.64   3.39    0.35       8
        16  r3c2    3.39    0.64   3.81    0.35       9
        17  r3c3    7.20    0.64   3.39    0.35       8
        18  r3c4   10.58    0.64   3.81    0.35       9
        19  r3c5   14.39    0.64   3.39    0.35       8
        20  r3c6   17.78    0.64   3.81    0.35       9
        21  r3c7   21.59    0.64   3.81    0.35       9

      """
    expect run_command("plan --views 12 --dpi 720 --lpi 60 --wall 25.4x1 --panels 7x3")
      == CommandResult { stdout: expected }
  })
}

test "a wall is aimed at its middle by default" with scenarios {
  with_tool(() => {
    expected = """
      Picture  5999.90 x 2399.96 mm, 141730 x 56692 dots at 600 dpi
      Lenses   9477, each 15000/1003 (14.9551) dots wide
      Views    12, each with 1250/1003 (1.2463) dots per lens
      Visitor  3000.00 mm from the wall, 2999.95 mm from its left edge
      Sheet    40.1269 lpi
      Walk     3703.64 mm shows every view once
      Order    sheets of at least 1215 x 1214 mm, with the ridges upright

      {how_to_mount}

      step  panel     left   bottom    width   height  lenses
         1  r1c1      0.00     0.00  1200.02  1199.98    1895
         2  r1c2   1200.02     0.00  1199.52  1199.98    1895
         3  r1c3   2399.54     0.00  1200.15  1199.98    1896
         4  r1c4   3599.69     0.00  1199.56  1199.98    1895
         5  r1c5   4799.25     0.00  1200.66  1199.98    1896
         6  r2c1      0.00  1199.98  1200.02  1199.98    1895
         7  r2c2   1200.02  1199.98  1199.52  1199.98    1895
         8  r2c3   2399.54  1199.98  1200.15  1199.98    1896
         9  r2c4   3599.69  1199.98  1199.56  1199.98    1895
        10  r2c5   4799.25  1199.98  1200.66  1199.98    1896

      """
    job = "plan --views 12 --dpi 600 --lpi 40.12 --wall 6000x2400 --panels 5x2"
    expect run_command("{job} --distance 3000 --thickness 0.8")
      == CommandResult { stdout: expected }
  })
}

test "an aimed cut that's halfway across a dot goes left" with scenarios {
  with_tool(() => {
    expected = """
      Picture  8.10 x 5.00 mm, 81 x 50 dots at 254 dpi
      Lenses   9, each 9 dots wide
      Views    3, each with 3 dots per lens
      Visitor  100.00 mm from the wall, 0.00 mm from its left edge
      Sheet    33.8667 lpi
      Walk     4.50 mm shows every view once
      Order    sheets of at least 21 x 21 mm, with the ridges upright

      {how_to_mount}

      step  panel  left  bottom  width  height  lenses
         1  r1c1   0.00    0.00   2.20    5.00       3
         2  r1c2   2.20    0.00   2.30    5.00       3
         3  r1c3   4.50    0.00   3.60    5.00       3

      """
    job = "plan --views 3 --dpi 254 --pitch 0.9 --wall 8.1x5 --panels 3x1"
    expect run_command("{job} --distance 100 --thickness 20 --index 1 --spot 0 --bench 250")
      == CommandResult { stdout: expected }
  })
}

test "a wall can be aimed from its right edge" with scenarios {
  with_tool(() => {
    expected = """
      Picture  2999.74 x 1000.00 mm, 70860 x 23622 dots at 600 dpi
      Lenses   2362, each 30 dots wide
      Views    30, each with 1 dots per lens
      Visitor  2000.00 mm from the wall, 3000.00 mm from its left edge
      Sheet    20.0221 lpi
      Walk     1146.85 mm shows every view once
      Order    sheets of at least 1017 x 1014 mm, with the ridges upright

      {how_to_mount}

      step  panel     left  bottom    width   height  lenses
         1  r1c1      0.00    0.00  1001.69  1000.00     787
         2  r1c2   1001.69    0.00   998.39  1000.00     787
         3  r1c3   2000.08    0.00   999.66  1000.00     788

      """
    job = "plan --views 30 --dpi 600 --lpi 20 --wall 3000x1000 --panels 3x1"
    expect run_command("{job} --distance 2000 --thickness 3.3 --index 1.49 --spot 3000")
      == CommandResult { stdout: expected }
  })
}

test "an aimed plan is exact along a kilometer" with scenarios {
  with_tool(() => {
    expected = """
      Picture  999999.99 x 1000.00 mm, 392637793 x 392637 dots at 9973 dpi
      Lenses   157528919, each 9973000000/4001234567 (2.4925) dots wide
      Views    2, each with 4986500000/4001234567 (1.2462) dots per lens
      Visitor  99991.00 mm from the wall, 7.00 mm from its left edge
      Sheet    4001.6349 lpi
      Walk     63.45 mm shows every view once
      Order    sheets of at least 333414 x 1014 mm, with the ridges upright

      {how_to_mount}

      step  panel       left  bottom      width   height    lenses
         1  r1c1        0.00    0.00  333299.98  1000.00  52509639
         2  r1c2   333299.98    0.00  333299.99  1000.00  52509640
         3  r1c3   666599.97    0.00  333400.02  1000.00  52509640

      """
    job = "plan --views 2 --dpi 9973 --lpi 4001.234567 --wall 1000000x1000 --panels 3x1"
    expect run_command("{job} --distance 99991 --thickness 19.997 --index 1.999 --spot 7")
      == CommandResult { stdout: expected }
  })
}

test "an aimed plan's figures round a half up" with scenarios {
  with_tool(() => {
    // The picture's middle is at 0.625 mm, and the walk is 3.125 mm.
    lengths = run_command("plan --views 2 --dpi 508 --pitch 0.625 --wall 1.25x1 {close_up}").stdout
    expect lengths.contains(" 0.63 mm from its left edge") and lengths.contains("Walk     3.13 mm")

    // The sheet has 10.00005 lenses to the inch.
    job = "plan --views 2 --dpi 100 --lpi 10 --wall 9x9 --distance 200 --thickness 0.001 --index 1"
    expect run_command(job).stdout.contains("Sheet    10.0001 lpi")
  })
}

test "a plan gives its bleed after the views, and the same table as without it" with scenarios {
  with_tool(() => {
    expected = """
      Picture  5999.90 x 2399.96 mm, 141730 x 56692 dots at 600 dpi
      Lenses   9477, each 15000/1003 (14.9551) dots wide
      Views    12, each with 1250/1003 (1.2463) dots per lens
      Bleed    0.51 mm past each seam
      Order    sheets of at least 1216 x 1214 mm, with the ridges upright

      {how_to_mount}

      step  panel     left   bottom    width   height  lenses
         1  r1c1      0.00     0.00  1199.73  1199.98    1895
         2  r1c2   1199.73     0.00  1199.73  1199.98    1895
         3  r1c3   2399.45     0.00  1200.36  1199.98    1896
         4  r1c4   3599.82     0.00  1199.73  1199.98    1895
         5  r1c5   4799.54     0.00  1200.36  1199.98    1896
         6  r2c1      0.00  1199.98  1199.73  1199.98    1895
         7  r2c2   1199.73  1199.98  1199.73  1199.98    1895
         8  r2c3   2399.45  1199.98  1200.36  1199.98    1896
         9  r2c4   3599.82  1199.98  1199.73  1199.98    1895
        10  r2c5   4799.54  1199.98  1200.36  1199.98    1896

      """
    job = "plan --views 12 --dpi 600 --wall 6000x2400 --panels 5x2 --lpi 40.12"
    expect run_command("{job} --bleed 0.5") == CommandResult { stdout: expected }
  })
}

test "an aimed plan gives its bleed after the walk" with scenarios {
  with_tool(() => {
    expected = """
      Picture  2999.61 x 1199.98 mm, 70857 x 28346 dots at 600 dpi
      Lenses   4738, each 15000/1003 (14.9551) dots wide
      Views    12, each with 1250/1003 (1.2463) dots per lens
      Visitor  3000.00 mm from the wall, 1499.81 mm from its left edge
      Sheet    40.1269 lpi
      Walk     3703.64 mm shows every view once
      Bleed    0.34 mm past each seam
      Order    sheets of at least 1015 x 1214 mm, with the ridges upright

      {how_to_mount}

      step  panel     left  bottom    width   height  lenses
         1  r1c1      0.00    0.00   999.74  1199.98    1579
         2  r1c2    999.74    0.00   999.49  1199.98    1579
         3  r1c3   1999.23    0.00  1000.38  1199.98    1580

      """
    job = "plan --views 12 --dpi 600 --wall 3000x1200 --panels 3x1 --lpi 40.12"
    expect run_command("{job} --distance 3000 --thickness 0.8 --bleed 0.3")
      == CommandResult { stdout: expected }
  })
}

test "a bleed that's a whole number of dots isn't rounded up" with scenarios {
  with_tool(() => {
    expected = """
      Picture  200.00 x 100.00 mm, 2000 x 1000 dots at 254 dpi
      Lenses   200, each 10 dots wide
      Views    2, each with 5 dots per lens
      Bleed    0.30 mm past each seam
      Order    sheets of at least 117 x 66 mm, with the ridges upright

      {how_to_mount}

      step  panel    left  bottom   width  height  lenses
         1  r1c1     0.00    0.00  100.00   50.00     100
         2  r1c2   100.00    0.00  100.00   50.00     100
         3  r2c1     0.00   50.00  100.00   50.00     100
         4  r2c2   100.00   50.00  100.00   50.00     100

      """
    job = "plan --views 2 --dpi 254 --wall 200x100 --panels 2x2 --pitch 1"
    expect run_command("{job} --bleed 0.3") == CommandResult { stdout: expected }
  })
}

test "a wall of one panel shows its bleed, rounded up to a dot" with scenarios {
  with_tool(() => {
    expected = """
      Picture  200.00 x 100.00 mm, 2000 x 1000 dots at 254 dpi
      Lenses   200, each 10 dots wide
      Views    2, each with 5 dots per lens
      Bleed    0.40 mm past each seam
      Order    sheets of at least 217 x 116 mm, with the ridges upright

      {how_to_mount}

      step  panel  left  bottom   width  height  lenses
         1  r1c1   0.00    0.00  200.00  100.00     200

      """
    job = "plan --views 2 --dpi 254 --wall 200x100 --panels 1x1 --pitch 1"
    expect run_command("{job} --bleed 0.301") == CommandResult { stdout: expected }
  })
}

test "a bleed of 0 has no line in the plan" with scenarios {
  with_tool(() => {
    expected = """
      Picture  200.00 x 100.00 mm, 2000 x 1000 dots at 254 dpi
      Lenses   200, each 10 dots wide
      Views    2, each with 5 dots per lens
      Order    sheets of at least 117 x 116 mm, with the ridges upright

      {how_to_mount}

      step  panel    left  bottom   width  height  lenses
         1  r1c1     0.00    0.00  100.00  100.00     100
         2  r1c2   100.00    0.00  100.00  100.00     100

      """
    job = "plan --views 2 --dpi 254 --wall 200x100 --panels 2x1 --pitch 1"
    expect run_command("{job} --bleed 0") == CommandResult { stdout: expected }
  })
}

test "the sheets to order cover the frame, which goes around the bleed" with scenarios {
  with_tool(() => {
    // The frame of r1c2 is 116.25 x 113.20 mm, and a lens is 0.63.
    expected = """
      Picture  199.43 x 99.99 mm, 4711 x 2362 dots at 600 dpi
      Lenses   315, each 15000/1003 (14.9551) dots wide
      Views    2, each with 7500/1003 (7.4776) dots per lens
      Visitor  3000.00 mm from the wall, 99.72 mm from its left edge
      Sheet    40.1269 lpi
      Walk     3703.64 mm shows every view once
      Bleed    3.01 mm past each seam
      Order    sheets of at least 117 x 114 mm, with the ridges upright

      {how_to_mount}

      step  panel   left  bottom   width  height  lenses
         1  r1c1    0.00    0.00   99.40   99.99     157
         2  r1c2   99.40    0.00  100.03   99.99     158

      """
    job = "plan --views 2 --dpi 600 --lpi 40.12 --wall 200x100"
    expect run_command("{job} --panels 2x1 --distance 3000 --thickness 0.8 --bleed 3")
      == CommandResult { stdout: expected }
  })
}

test "a sheet that comes to a whole number of mm isn't rounded up" with scenarios {
  with_tool(() => {
    expected = """
      Picture  200.00 x 100.40 mm, 2000 x 1004 dots at 254 dpi
      Lenses   500, each 4 dots wide
      Views    2, each with 2 dots per lens
      Order    sheets of at least 216 x 116 mm, with the ridges upright

      {how_to_mount}

      step  panel  left  bottom   width  height  lenses
         1  r1c1   0.00    0.00  200.00  100.40     500

      """
    job = "plan --views 2 --dpi 254 --pitch 0.4 --wall 200x100.4"
    expect run_command("{job}") == CommandResult { stdout: expected }
  })
}

test "a sheet that's one dot over a whole number of mm is rounded up" with scenarios {
  with_tool(() => {
    expected = """
      Picture  200.00 x 100.50 mm, 2000 x 1005 dots at 254 dpi
      Lenses   400, each 5 dots wide
      Views    2, each with 5/2 (2.5000) dots per lens
      Order    sheets of at least 217 x 117 mm, with the ridges upright

      {how_to_mount}

      step  panel  left  bottom   width  height  lenses
         1  r1c1   0.00    0.00  200.00  100.50     400

      """
    job = "plan --views 2 --dpi 254 --pitch 0.5 --wall 200x100.5"
    expect run_command("{job}") == CommandResult { stdout: expected }
  })
}

test "the sheets to order fit the middle panel, which has a bleed on every side" with scenarios {
  with_tool(() => {
    expected = """
      Picture  300.00 x 150.00 mm, 3000 x 1500 dots at 254 dpi
      Lenses   300, each 10 dots wide
      Views    2, each with 5 dots per lens
      Bleed    2.00 mm past each seam
      Order    sheets of at least 121 x 70 mm, with the ridges upright

      {how_to_mount}

      step  panel    left  bottom   width  height  lenses
         1  r1c1     0.00    0.00  100.00   50.00     100
         2  r1c2   100.00    0.00  100.00   50.00     100
         3  r1c3   200.00    0.00  100.00   50.00     100
         4  r2c1     0.00   50.00  100.00   50.00     100
         5  r2c2   100.00   50.00  100.00   50.00     100
         6  r2c3   200.00   50.00  100.00   50.00     100
         7  r3c1     0.00  100.00  100.00   50.00     100
         8  r3c2   100.00  100.00  100.00   50.00     100
         9  r3c3   200.00  100.00  100.00   50.00     100

      """
    job = "plan --views 2 --dpi 254 --pitch 1 --wall 300x150"
    expect run_command("{job} --panels 3x3 --bleed 2") == CommandResult { stdout: expected }
  })
}

test "the sheets to order have no room for a bleed beyond the picture" with scenarios {
  with_tool(() => {
    expected = """
      Picture  12.00 x 6.00 mm, 120 x 60 dots at 254 dpi
      Lenses   12, each 10 dots wide
      Views    2, each with 5 dots per lens
      Bleed    10.00 mm past each seam
      Order    sheets of at least 29 x 22 mm, with the ridges upright

      {how_to_mount}

      step  panel  left  bottom  width  height  lenses
         1  r1c1   0.00    0.00   4.00    3.00       4
         2  r1c2   4.00    0.00   4.00    3.00       4
         3  r1c3   8.00    0.00   4.00    3.00       4
         4  r2c1   0.00    3.00   4.00    3.00       4
         5  r2c2   4.00    3.00   4.00    3.00       4
         6  r2c3   8.00    3.00   4.00    3.00       4

      """
    job = "plan --views 2 --dpi 254 --pitch 1 --wall 12x6"
    expect run_command("{job} --panels 3x2 --bleed 10") == CommandResult { stdout: expected }
  })
}

test "a spacing means the same in either unit" with scenarios {
  with_tool(() => {
    by_lpi = run_command("plan --views 4 --dpi 600 --wall 900x600 --lpi 40")
    expect by_lpi.stdout.contains("each 15 dots wide")
    expect run_command("plan --views 4 --dpi 600 --wall 900x600 --pitch 0.635") == by_lpi
  })
}

test "a plan is refused if a view would get less than a dot" with scenarios {
  with_tool(() => {
    job = "plan --views 12 --dpi 720 --wall 900x600"
    expect run_command("{job} --lpi 60").exit_code == 0
    expect run_command("{job} --lpi 60.000001") == refusal(
      1,
      "each of 12 views would get less than one dot per lens: there's only room for 11",
    )
  })
}
