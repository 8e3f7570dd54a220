// The command line and the terminal, and what --report and --geojson print.
import server/scenarios { CommandResult, main_host, read_file, run_command, write_file }
import ./desk { clear_field, ctrl_c, down, up }
import ./machine { at_home, in_empty_folder, press, quit, start, with_file, with_survey }
import ./samples { assynt, assynt_classified, knockan, legend, open_and_explained, two_inversions }

test "the README's example goes from an empty folder to its report" with scenarios {
  in_empty_folder(() => {
    program = start()
    program.type_text("nM\rMoine Schist\rnOd\rDurness Limestone\r1n\r58.0341\r-5.0689\r")
    program.type_text("cmoi\rdur\r3kfault\rMoine Thrust\r")
    expect quit(program) == 0
    expect run_command("survey.json --report").stdout.lines() == [
      "Candidate faults or overturned beds: 0 open of 1 inversion at 1 station",
      "",
      "Explained stations",
      "",
      "Station 1 at 58.0341, -5.0689",
      "  M (Moine Schist) over younger Od (Durness Limestone) [explained: fault]; note: Moine Thrust",
    ]
  })
}

test "--help names both options, and with no arguments it asks for FILE" with scenarios {
  in_empty_folder(() => {
    help = run_command("--help")
    expect help.exit_code == 0
    expect help.stdout.contains("--report") and help.stdout.contains("--geojson")

    bare = run_command("")
    expect bare.exit_code == 2 and bare.stdout == "" and bare.stderr.contains("FILE")
  })
}

test "Ctrl-C and SIGTERM aren't a success, and give the terminal back" with scenarios {
  with_survey(legend(), () => {
    program = start()
    press(program, "", "quit")
    by_signal = each(false, true)
    if by_signal { program.signal(:term) } else { program.type_text(ctrl_c) }
    expect program.wait_for_exit(10s) == if by_signal { 143 } else { 130 }
    expect program.terminal_output().contains("\x1b[?1049l")
  })
}

test "it says so if there's no terminal" with scenarios {
  with_survey(legend(), () => {
    result = run_command("survey.json")
    expect result.exit_code == 1 and result.stderr.contains("can't use the terminal")
  })
}

test "a file that isn't a survey is left alone" with scenarios {
  with_file("shopping", () => {
    result = run_command("survey.json")
    expect result.exit_code == 1 and result.stderr.contains("isn't a valid survey")
    expect read_file("survey.json") == "shopping"
  })
}

test "a file with an unknown kind is refused and left alone, however it's opened" with scenarios {
  contents = survey_json.encode(assynt_classified()).replace(`"fault"`, `"thrust"`)
  with_file(contents, () => {
    expect start().wait_for_exit(10s) == 1
    result = run_command("survey.json {each("--report", "--geojson")}")
    expect result.exit_code == 1 and result.stdout == ""
    expect result.stderr.contains("isn't a valid survey") and read_file("survey.json") == contents
  })
}

test "a seventh decimal place is rounded if it's typed, and refused in a file" with scenarios {
  with_survey(two_inversions(), () => {
    program = start()
    press(program, "e\r{clear_field}58.2000006\r\r", "Recorded station B.")
    expect quit(program) == 0
    expect run_command("survey.json --report").stdout.contains("Station B at 58.200001, -5.2\n")

    contents = survey_json.encode(two_inversions()).replace("58.200000", "58.2000006")
    write_file("survey.json", contents)
    result = run_command("survey.json --report")
    expect result.exit_code == 1 and result.stdout == ""
    expect result.stderr.contains("stations[1].latitude") and read_file("survey.json") == contents
  })
}

test "--report prints the inversions, and needs no terminal" with scenarios {
  with_survey(legend(), () => {
    expect run_command("survey.json --report")
      == CommandResult { stdout: "Candidate faults or overturned beds: no inversions\n" }
    expect run_command("missing.json --report")
      == CommandResult { exit_code: 1, stderr: "contacts: there's no such file\n" }

    write_file("survey.json", survey_json.encode(knockan()))
    expect run_command("survey.json --report").stdout.lines() == [
      "Candidate faults or overturned beds: 1 inversion at 1 station",
      "",
      "Station K2 at 58.0341, -5.0689",
      "  M (Moine Schist) over younger Od (Durness Limestone)",
    ]
  })
}

test "--report puts the stations that are all explained last" with scenarios {
  with_survey(assynt(), () => {
    program = start()
    press(program, "", " 5 inversions at 3 stations")
    press(program, "{up}{up}{up}kf\r Moine Thrust \r", "4 open of 5")
    press(program, "{down}ki\r\r\t{down}{down}kd\rcheck way-up\r", "as depositional")
    expect quit(program) == 0
    expect run_command("survey.json --report").stdout.lines() == [
      "Candidate faults or overturned beds: 3 open of 5 inversions at 3 stations",
      "",
      "Station B at 58.2, -5.2",
      "  Od (Durness Limestone) over younger Sp (Canisp Porphyry) [explained: intrusive]",
      "  L (Lewisian Gneiss) over younger M (Moine Schist) [open: depositional]; note: check way-up",
      "",
      "Station C at 58.3, -5.3",
      "  M (Moine Schist) over younger Od (Durness Limestone)",
      "  M (Moine Schist) over younger Od (Durness Limestone)",
      "",
      "Explained stations",
      "",
      "Station A at 58.1, -5.1",
      "  M (Moine Schist) over younger Od (Durness Limestone) [explained: fault]; note: Moine Thrust",
    ]
  })
}

test "an inversion that's typed as depo stays open in the report" with scenarios {
  with_survey(open_and_explained(), () => {
    program = start()
    press(program, "3{down}kdepo\rcheck way-up\r", "1 open of 2 inversions at 2 stations")
    expect quit(program) == 0
    expect run_command("survey.json --report").stdout.lines()[2..6] == [
      "Station A at 58.1, -5.1",
      "  M (Moine Schist) over younger Od (Durness Limestone) [open: depositional]; note: check way-up",
      "",
      "Explained stations",
    ]
  })
}

test "a name can't forge a line of the report, or control the terminal" with scenarios {
  with_file(survey_json.encode(knockan()).replace("K2", `K2\n\u001b[2J`), () => {
    printed = run_command("survey.json --report").stdout
    expect printed.lines().size == 4 and not printed.contains("\x1b")
  })
}

test "a note can't forge a line of the report, or control the terminal" with scenarios {
  contents = survey_json.encode(assynt_classified())
  with_file(contents.replace("Moine Thrust", `Moine\nThrust\u001b[2J`), () => {
    printed = run_command("survey.json --report").stdout.lines()
    expect printed.size == 14 and printed[13].ends_with("; note: Moine\u{fffd}Thrust\u{fffd}[2J")
  })
}

test "--geojson prints the map, needs no terminal and changes no file" with scenarios {
  at_home(assynt_classified(), () => {
    // A save would drop the blank line.
    contents = survey_json.encode(assynt_classified()) + "\n"
    write_file("survey.json", contents)
    before = main_host().edit_disk(disk => disk.files.keys())
    expect run_command("survey.json --geojson")
      == CommandResult { stdout: geojson.encode(assynt_classified()) + "\n" }
    expect run_command("missing.json --geojson")
      == CommandResult { exit_code: 1, stderr: "contacts: there's no such file\n" }

    both = run_command("{each("survey", "missing")}.json --geojson --report")
    expect both.exit_code == 2 and both.stdout == "" and both.stderr.contains("given together")
    expect read_file("survey.json") == contents
    expect main_host().edit_disk(disk => disk.files.keys()) == before
  })
}
