// What `calibrate` saves.

import server/scenarios { CommandResult, read_file, run_command }
import ../calibration
import ../main { cap_disk, print_at, text_at, with_tool }

test "calibrate saves the strips and their instructions" with scenarios {
  with_tool(() => {
    expect run_command("calibrate --dpi 50 --lpi 10 --step 1 --strips 3 --length 25.4 -o test")
      == CommandResult {}
    strips = print_at("test/strips.tif")
    expect (strips.width, strips.height, strips.dpi) == (74, 61, 50)
    expect strips.sketch()[23][20..70] == ".###.".repeat(10)
    expect read_file("test/instructions.txt") == calibration.instructions
  })
}

test "the instructions end with a second round, which can be run as they give it" with scenarios {
  ending = """
    strip that turns from black to white all at once. Its label is the number for --lpi.
    That's only a first round. Calibrate again around that number, with --length as wide
    as a panel and --step as 3 divided by that length. For 1200 mm panels, that's
    --length 1200 --step 0.0025. Use the second round's label for the wall.
    Round the step to six decimals. Note how far away you stood, for --distance.
    If no strip turns all at once, the best is the one with the fewest dark bands. If the
    best is the first or the last, calibrate again around its label, with the same --length
    and --step, until it's neither.

    """
  with_tool(() => {
    cap_disk()
    expect run_command("calibrate --dpi 100 --lpi 10.12 --length 1200 --step 0.0025 --out strips")
      == CommandResult {}
    expect text_at("strips/instructions.txt").ends_with(ending)
  })
}
