// interlace: weaves pictures into stripes for a wall of lenticular panels.

import cli
import io
import system
import ./options { Command }
import ./plan

const exit_refused: u8 = 1

fn run(command: Command) {
  match command {
    :plan(pictures, job) => io.write_stdout(plan.describe(job.lay_out(pictures.views)))
  }
}

fn main() -> u8 {
  command = cli.read<Command>("interlace") catch e { return cli.report(e) }
  run(command) catch e {
    return io.report(exit_refused, "interlace: {system.unquoted_line("{e}")}")
  }

  0
}
