// What the commands share: reading the input, `--out` and the exit codes. Each command's own tests
// are in commands/.

import file_details
import server/scenarios {
  CommandResult, check_all_or_nothing, main_host, read_file, read_file_bytes, run_command,
  write_file,
}
import ./commands/scenes {
  by_track, header, refusal, short_plan, there_and_back, with_no_files, with_sample_files,
  work_header,
}
import ./logs { damaged }
import ./model { Trip }

test "--out writes the file and prints nothing" with scenarios {
  with_sample_files(() => {
    expect run_command("decode log --out old.csv") == CommandResult {}
    expect read_file("old.csv") == by_track
  })
}

test "input that can't be used leaves the files as they were" with scenarios {
  with_sample_files(() => {
    expect run_command("decode none -o old.csv") == refusal("none: no such file or folder")
    expect run_command("decode notes -o old.csv")
      == refusal("notes: byte 0: there's no intact record, so this may not be a log")
    expect run_command("decode log -o ./log") == refusal("log: --out would overwrite this input")
    expect run_command("decode - -o old.csv")
      == refusal("-: byte 0: there's no intact record, so this may not be a log")
    expect run_command("decode log --order size").exit_code == 2
    expect read_file("old.csv") == "old\n"
    expect run_command("decode log") == CommandResult { stdout: by_track }
  })
}

test "a log that comes on standard input isn't replaced by its own CSV" with scenarios {
  with_sample_files(() => {
    expect run_command("decode - -o log", input: there_and_back())
      == refusal("-: --out would overwrite this input")
    expect read_file_bytes("log") == there_and_back()
  })
}

type Verb = decode | defects | generate

// `unread` is the rest of the file. It comes first if a script has read it already, and last if the
// recorder is still writing.
test "no command replaces the file that its input came from, but any other is replaced" (
  trip: Trip,
  verb: Verb,
  unread: List<u8>,
  is_unread_first: Bool,
  changed: u16,
) with scenarios {
  outcome = trip.make()
  log = trip.log()
  (command, input) = match verb {
    :decode => ("decode", log)
    :defects => ("defects --cant 0", log)
    :generate => ("generate", copy outcome.plan.bytes)
  }

  (source, input_at) = if is_unread_first {
    (unread + input, unread.size)
  } else {
    (input + unread, 0)
  }

  at = changed % input.size
  with_no_files(() => {
    write_file("source", source)
    for name in ["source", "./source", "-"] {
      expect run_command("{command} {name} -o source", input: input)
        == refusal("{name}: --out would overwrite this input")
      expect read_file_bytes("source") == source
    }

    expect run_command("{command} - -o new", input: input) == CommandResult {}
    for other in [damaged(source, [input_at + at]), copy input[..at], copy input[at + 1..]] {
      write_file("other", other)
      expect run_command("{command} - -o other", input: input) == CommandResult {}
      expect read_file_bytes("other") == read_file_bytes("new")
    }
  })
}

test "an --out that may be written but not read is still replaced" with scenarios {
  with_sample_files(() => {
    write_file("old.csv", "old\n".repeat(100))
    file_details.chmod("old.csv", 0x80)  // Only its owner may write it, and nobody may read it.
    expect run_command("decode log -o old.csv") == CommandResult {}
    expect read_file("old.csv") == by_track
  })
}

test "the exit code says which file is at fault, whatever is wrong with it" with scenarios {
  (command, input) = each(("decode", there_and_back()), ("generate", copy short_plan.bytes))
  unusable = each("nowhere/file", "notes/file", "folder", "denied", "x".repeat(300))
  with_sample_files(() => {
    write_file("input", input)
    write_file("folder/file", "")
    write_file("denied", input)
    main_host().edit_disk(disk => { disk.denied = ["denied"] })

    expect run_command("{command} input -o {unusable}").exit_code == 3
    expect run_command("{command} - -o {unusable}", input: input).exit_code == 3
    expect run_command("{command} {unusable} -o old.csv").exit_code == 2
  })
}

test "an --out that the user may not reach isn't blamed on the log" with scenarios {
  with_sample_files(() => {
    main_host().edit_disk(disk => { disk.denied = ["old.csv"] })
    expect run_command("decode log -o old.csv").exit_code == 3
  })
}

test "whatever fails, the CSV is the old one or the new one" with scenarios {
  with_sample_files(() => check_all_or_nothing("decode log -o old.csv"))
}

test "defects reads, reports, saves and exits as decode does" with scenarios {
  log = each("log", "bad", "notes", "none", "-")
  out = each("old.csv", "log", "./bad", "nowhere/file")
  var results = List<(CommandResult, Bool)>()
  for command in ["decode", "defects --cant 0"] {
    with_sample_files(() => {
      printed = run_command("{command} {log}", input: there_and_back()).stdout
      result = run_command("{command} {log} -o {out}", input: there_and_back())
      results.push((result, read_file(out) == printed))
    })
  }

  expect results[0] == results[1]
}

test "whatever fails, the list of defects is the old one or the new one" with scenarios {
  with_sample_files(() => check_all_or_nothing("defects log --cant 0 -o old.csv"))
}

test "all three commands take a run that goes below milepost 0" with scenarios {
  plan = "equation -0.05 0\nstart 2 0.1 down\nroll 0.2\nreverse\nroll 0.1\n"
  with_no_files(() => {
    expect run_command("generate - --out minus.tg --spacing 0.05", input: plan) == CommandResult {}
    expect run_command("decode minus.tg --out minus.tg")
      == refusal("minus.tg: --out would overwrite this input")
    expect run_command("decode minus.tg") == CommandResult {
      stdout: header + """
          1,-0.15000,certain,down,56.609,-2.006,168,
          1,-0.10000,certain,down,56.549,-1.555,140,
          1,-0.10000,certain,up,56.549,-1.555,224,
          2,0.00000,certain,down,56.560,-0.996,84,
          2,0.00000,certain,up,56.560,-0.996,280,
          2,0.05000,certain,down,56.568,-0.441,56,
          2,0.10000,certain,down,56.500,0.000,28,

          """,
    }

    expect run_command("defects minus.tg --cant 1.2 --margin 0.12 --join 0.05") == CommandResult {
      stdout: work_header + """
          cant,certain,1,-0.15000,1,-0.10000,0.05000,3,-2.006,1,-0.15000,168,,1,-0.15000,2,0.05000,0.00000,0.10000

          """,
    }
  })
}

test "a text file isn't taken for a log, though it's longer than a record" with scenarios {
  with_no_files(() => {
    write_file("notes.txt", "This is not a log, though it is longer than one record.\n")
    expect run_command("decode notes.txt")
      == refusal("notes.txt: byte 0: there's no intact record, so this may not be a log")
  })
}
