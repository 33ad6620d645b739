// Which command lines are accepted, and what's said of the others.

import server/scenarios { CommandResult, run_command }
import ../main { cap_disk, close_up, files_on_disk, refusal, six_meter_job, with_tool }

const with_lpi = "--lpi 40.12 --panels 2x2"
const with_aim = "--lpi 40.12 --distance 3000 --thickness 0.8"

// The `wrong` options follow those that are `right`.
table BadOption   | right: Str | wrong: Str           | message: Str {
  no_spacing      | ""         | ""                   | "give the spacing by either --lpi or --pitch"
  two_spacings    | with_lpi   | "--pitch 1"          | "give the spacing by either --lpi or --pitch"
  zero_lpi        | ""         | "--lpi 0"            | "--lpi: has to be from 0.01 to 10000"
  inexact         | ""         | "--lpi 40.1234567"   | "--lpi has to be a number with at most 6 decimal places"
  no_panels       | with_lpi   | "--panels 0x1"       | "--panels must be columns and rows, such as 5x2"
  no_height       | with_lpi   | "--wall 900"         | "--wall must be a size in mm such as 6000x2400, with no side over 1000000"
  too_near        | with_aim   | "--distance 99"      | "--distance: has to be from 100 to 100000"
  too_far         | with_aim   | "--distance 100001"  | "--distance: has to be from 100 to 100000"
  not_whole       | with_aim   | "--distance 3000.5"  | "--distance has to be an integer"
  too_thin        | with_aim   | "--thickness 0"      | "--thickness: has to be from 0.001 to 20"
  too_thick       | with_aim   | "--thickness 20.001" | "--thickness: has to be from 0.001 to 20"
  too_exact       | with_aim   | "--thickness 0.8001" | "--thickness has to be a number with at most 3 decimal places"
  low_index       | with_aim   | "--index 0.999"      | "--index: has to be from 1 to 2"
  high_index      | with_aim   | "--index 2.001"      | "--index: has to be from 1 to 2"
  exact_index     | with_aim   | "--index 1.5601"     | "--index has to be a number with at most 3 decimal places"
  left_of_wall    | with_aim   | "--spot -1"          | "--spot: has to be from 0 to the wall's width"
  right_of_wall   | with_aim   | "--spot 6001"        | "--spot: has to be from 0 to the wall's width"
  exact_spot      | with_aim   | "--spot 0.5"         | "--spot has to be an integer"
  near_bench      | with_aim   | "--bench 99"         | "--bench: has to be from 100 to 100000"
  far_bench       | with_aim   | "--bench 100001"     | "--bench: has to be from 100 to 100000"
  negative_bleed  | with_lpi   | "--bleed -0.001"     | "--bleed: has to be from 0 to 10"
  wide_bleed      | with_lpi   | "--bleed 10.001"     | "--bleed: has to be from 0 to 10"
  exact_bleed     | with_lpi   | "--bleed 0.0005"     | "--bleed has to be a number with at most 3 decimal places"
  bleed_with_unit | with_lpi   | "--bleed 3mm"        | "--bleed has to be a number with at most 3 decimal places"
}

test "a wrong option is named" with scenarios {
  (bad, command) = (each(BadOption.all), each("plan --views 4", "weave a b --out job"))
  with_tool(() => {
    cap_disk()
    expect run_command("{command} --dpi 600 --wall 6000x2400 {bad.right} {bad.wrong}")
      == refusal(2, "{bad.message} (see --help)")
  })
}

test "a plan needs two views" with scenarios {
  with_tool(() => {
    expect run_command("plan --views 1 {six_meter_job}")
      == refusal(2, "--views: has to be at least 2 (see --help)")
  })
}

test "any option for aiming needs both the distance and the thickness" with scenarios {
  given = each(
    "--distance 3000",
    "--thickness 0.8",
    "--index 1.56",
    "--spot 0",
    "--bench 1500",
    "--distance 3000 --bench 1500",
    "--thickness 0.8 --index 1.5 --spot 6001",
  )
  with_tool(() => {
    expect run_command("plan --views 12 {six_meter_job} {given}")
      == refusal(2, "aiming a wall needs both --distance and --thickness (see --help)")
  })
}

test "--help describes the bleed" with scenarios {
  command = each("plan", "weave")
  with_tool(() => {
    help = run_command("{command} --help").stdout
    expect help.contains("--bleed MM") and help.contains("how far to print past each seam")
  })
}

test "the spot can be beyond the picture, but not beyond the wall" with scenarios {
  with_tool(() => {
    // These pictures are 200.15 and 199.14 mm wide.
    for width in ["200.5", "200"] {
      job =
        "weave a b --dpi 100 --lpi 25 --wall {width}x5 --panels 3x1 --distance 500 --thickness 3"
      before = files_on_disk()
      expect run_command("{job} --spot 201 --out {width}")
        == refusal(2, "--spot: has to be from 0 to the wall's width (see --help)")
      expect files_on_disk() == before
      expect run_command("{job} --spot 200 --bench 300 --out {width}") == CommandResult {}
    }
  })
}

test "the largest numbers don't overflow" with scenarios {
  spacing = each("--lpi 0.01", "--lpi 5000", "--pitch 1000", "--pitch 0.00508")
  aiming = each(
    "",
    close_up,
    "--distance 100000 --thickness 0.001 --index 2 --spot 0",
    "--distance 100000 --thickness 20 --index 2 --spot 1000000",
  )
  bleed = each("", "--bleed 10")
  with_tool(() => {
    job = "plan --dpi 10000 --wall 1000000x1000000 --panels 3x3 {spacing} {aiming} {bleed}"
    expect run_command("{job} --views 2").exit_code == 0
    expect run_command("{job} --views {Int.max_value()}").exit_code == 1
  })
}
