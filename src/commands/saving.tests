// A job's folder is complete or isn't there, whatever happens while it's saved.

import io
import sim
import server/scenarios {
  CommandResult, check_all_or_nothing, check_concurrent, main_host, read_file, read_file_bytes,
  run_command,
}
import ../main { bytes_at, cap_disk, files_on_disk, refusal, small_job, with_tool }

type Loss = removed | emptied | shortened

fn unfinished_path(name: Str) -> Text? {
  files_on_disk().first_where(path => path.starts_with(".") and path.ends_with("/{name}"))
}

fn is_written(name: Str) -> Bool {
  unfinished_path(name) is some(path) and read_file_bytes(path) == read_file_bytes("whole/{name}")
}

// Returns whether a running job had anything in that file to lose.
fn lose(name: Str, loss: Loss) -> Bool {
  path = unfinished_path(name) else return false
  main_host().edit_disk(disk => {
    edit bytes = disk.files.get(path) else panic("it was just listed")
    had = bytes.size
    match loss {
      :removed => _ = disk.files.swap_remove(path)
      :emptied => bytes.clear()
      :shortened => _ = bytes.pop()
    }

    loss is :removed or had > 0
  })
}

test "neither an earlier job nor a view is overwritten" with scenarios {
  with_tool(() => {
    expect run_command("weave a b {small_job} -o job") == CommandResult {}
    before = (read_file_bytes("job/r1c1.tif"), read_file_bytes("a"))
    for out in ["job", "a"] {
      expect run_command("weave b a {small_job} -o {out}")
        == refusal(1, "couldn't create {out}: it already exists")
    }

    expect (read_file_bytes("job/r1c1.tif"), read_file_bytes("a")) == before
  })
}

test "whatever fails, a job's folder is complete or isn't there" with scenarios {
  with_tool(() => check_all_or_nothing("weave a b {small_job} --panels 2x1 -o job"))
}

test "a calibration, or a job with a very long name, is all or nothing" with scenarios {
  command: Text = if each(true, false) {
    "calibrate --dpi 50 --lpi 10 --strips 2 --length 10 -o strips"
  } else {
    "weave a b {small_job} --panels 2x1 -o {"x".repeat(250)}"
  }

  with_tool(() => check_all_or_nothing(command))
}

test "whenever Ctrl-C comes, a job is either finished or leaves nothing" with scenarios {
  // The longest delays come after the job has ended.
  delay = 10ms * each(0..40)
  with_tool(() => {
    cap_disk()
    job = "weave a b {small_job} --panels 2x1"
    expect run_command("{job} -o whole") == CommandResult {}
    before = files_on_disk()

    scenarios.set_disk_fault(:slow(10ms), optional: true)
    running = scenarios.start_command("{job} -o job")
    scenarios.wait(delay)
    running.signal(:int)
    exit_code = running.wait_for_exit(1m)
    scenarios.set_disk_fault(:ok)

    added = files_on_disk().filter(name => not before.has(name))
    if added.is_empty() {
      expect exit_code == 130 and delay < 390ms
    } else {
      expect added == ["job/mounting.txt", "job/r1c1.tif", "job/r1c2.tif"]
      for name in added {
        expect read_file_bytes(name) == read_file_bytes("whole/{name[4..]}")
      }
    }
  })
}

table Saver | command: Str                                        | files: [Str] {
  weave     | "weave a b --dpi 50 --lpi 10 --wall 6x1 --panels 2x1" | ["mounting.txt", "r1c1.tif", "r1c2.tif"]
  calibrate | "calibrate --dpi 10 --lpi 2 --strips 1 --length 10" | ["instructions.txt", "strips.tif"]
}

test "whichever file is lost, and whenever, until all are written, the job fails" with scenarios {
  (saver, loss) = (each(Saver.all), each(Loss.all))
  victim = saver.files[each(0..saver.files.size)]
  out: Text = if each(true, false) { "job" } else { "x".repeat(250) }
  with_tool(() => {
    cap_disk()
    expect run_command("{saver.command} -o whole") == CommandResult {}
    before = files_on_disk()

    // The loss comes before each file operation in turn, up to the first after the last write.
    var operation = 0, losses = 0
    loop {
      operation += 1
      (ended, some((was_written, was_lost))) = sim.pause_at_file_operation(
        operation,
        1m,
        () => run_command("{saver.command} -o {out}"),
        _ => (saver.files.all(name => is_written(name)), lose(victim, loss)),
      ) else panic("the job ended before its files were written")

      if was_lost {
        expect ended.exit_code == 1 and ended.stderr.starts_with("interlace: couldn't create ")
        losses += 1
      } else {
        expect ended == CommandResult {}
        io.remove_tree("./{out}")
      }

      expect files_on_disk() == before and not main_host().edit_disk(disk => disk.is_folder(out))
      if was_written { break }
    }

    expect losses > 0
  })
}

test "two jobs that race for one folder don't mix their panels" with scenarios {
  with_tool(
    () => check_concurrent(
      "weave a b {small_job} --panels 2x1 -o job",
      "weave b c {small_job} -o job",
      busy: ["busy"],
    )
  )
}

test "a disk that fills up is reported, and nothing is saved" with scenarios {
  with_tool(() => {
    main_host().edit_disk(disk => { disk.free_bytes = 5000 })
    expect run_command("weave a b {small_job} -o job")
      == refusal(1, "couldn't create job: the disk is full")
    expect read_file_bytes("job/r1c1.tif") is none and read_file("job/mounting.txt") is none
  })
}

test "a folder with a very long name gets the same files" with scenarios {
  with_tool(() => {
    long_name = "x".repeat(250)
    for out in ["job", long_name] {
      expect run_command("weave a b c {small_job} --panels 2x1 -o {out}") == CommandResult {}
    }

    for name in ["r1c1.tif", "r1c2.tif", "mounting.txt"] {
      expected = bytes_at("job/{name}")
      expect read_file_bytes("{long_name}/{name}") == expected
    }
  })
}
