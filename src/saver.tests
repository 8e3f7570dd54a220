// Saves in the whole program: in the survey's own file, and then in this run's spare.
import server/scenarios { main_host, read_file, run_command, wait, write_file }
import ./desk { down }
import ./machine {
  at_home, in_empty_folder, named_spare, on_machine, press, quit, saved, screen, spares,
  spares_folder, start, start_and_meddle, wait_for_retry, with_survey,
}
import ./samples { codes, crag_north, legend, recorded, remarks, two_inversions }
import ./survey_json

test "a new file is made at the first change, and the next run carries on from it" with scenarios {
  in_empty_folder(() => {
    expect quit(start("new.json")) == 0 and read_file("new.json") is none
    first = start("new.json")
    press(first, "nL\r\r", "Recorded unit L.")
    first.signal(:kill)

    second = start("new.json")
    press(second, "2nT\r\r", "Recorded unit T.")
    expect quit(second) == 0 and codes(saved("new.json")) == ["L", "T"]
  })
}

test "a full disk gets a warning, until the save works" with scenarios {
  with_survey(legend(), () => {
    program = start()
    main_host().edit_disk(disk => disk.free_bytes = 0)
    press(program, "2nX\r\r", "NOT SAVED")
    press(program, "n", "New unit")
    main_host().edit_disk(disk => disk.free_bytes = 1 << 20)
    wait_for_retry()
    expect not screen(program).contains("NOT SAVED") and codes(saved()).has("X")
  })
}

test "of two copies at once, one saves, and the other warns and prints its survey" with scenarios {
  with_survey(legend(), () => {
    copies = [(start(), "X"), (start(), "Y")]
    for (program, _) in copies { press(program, "", "quit") }
    for (program, code) in copies { program.type_text("2n{code}\r\r") }
    wait(5s)

    expect codes(saved()).has("X") != codes(saved()).has("Y")
    for (program, code) in copies {
      is_saved = codes(saved()).has(code)
      expect screen(program).contains("NOT SAVED: another program") == not is_saved
      expect quit(program) == if is_saved { 0 } else { 1 }
      expect program.terminal_output().contains(`"code": "` + code) == not is_saved
    }
  })
}

test "a copy doesn't write over another copy's reversal of its change" with scenarios {
  with_survey(legend(), () => {
    first = start()
    press(first, "2Y", "L is now younger than M.")
    second = start()
    press(second, "2Y", "M is now younger than L.")
    press(first, "nX\r\r", "NOT SAVED: another program")
    expect codes(saved()) == codes(legend())
  })
}

test "whatever fails, the file stays whole and has all that was shown as saved" with scenarios {
  with_survey(legend(), () => {
    var confirmed = List<Text>()
    simulate(() => {
      program = start()
      for code in ["X", "Y"] {
        program.type_text("2n{code}\r\r")
        wait(1s)
        shown = screen(program)
        if shown.contains("Recorded unit {code}.") and not shown.contains("NOT SAVED") {
          confirmed.push(code)
        }
      }

      if quit(program) == 0 { confirmed = ["X", "Y"] }
    })

    expect (codes(legend()) + confirmed).all(code => codes(saved()).has(code))
  })
}

fn last_station(file: Str) -> Text {
  recorded(saved(file))[2].trim_prefix("Knockan Crag north 3:")
}

test "no folder of spares is made while the saves work" with scenarios {
  at_home(crag_north(), () => {
    program = start()
    press(program, "cmoi\r\r\rdur\r", "Recorded M over Od")
    expect quit(program) == 0 and last_station("survey.json") == " M/Od"
    expect not main_host().edit_disk(disk => disk.is_folder(spares_folder))
  })
}

test "work that's NOT SAVED survives a kill, and the next run has its own spare" with scenarios {
  at_home(crag_north(), () => {
    first = start_and_meddle()
    theirs = read_file("survey.json")
    press(first, "cL\rM\r", "NOT SAVED")
    spare = named_spare(first) else panic("no spare is named")
    press(first, "cM\rOd\r", "Recorded M over Od")
    first.signal(:kill)
    expect read_file("survey.json") == theirs and spares() == [spare]
    expect spare.starts_with("{spares_folder}/survey.json")
    expect run_command("{spare} --report").stdout.contains("2 inversions at 1 station")

    left = read_file(spare)
    second = start_and_meddle()
    second.type_text("cOd\rL\r")
    expect quit(second) == 1 and read_file(spare) == left
    [other] = spares().filter(path => path != spare) else panic("there's no second spare")
    expect second.terminal_output().contains(other) and last_station(other) == " Od/L"
    expect not second.terminal_output().contains(`"column"`)
  })
}

test "a spare holds kinds and notes too" with scenarios {
  at_home(crag_north(), () => {
    program = start_and_meddle()
    press(program, "cL\rM\rkf\rgouge\r", "Recorded L over M as fault.")
    program.signal(:kill)
    expect remarks(saved(spares()[0]), 2) == [(:fault, "gouge")]
  })
}

test "the inversions follow a corrected column that's only in the spare" with scenarios {
  at_home(two_inversions(), () => {
    program = start_and_meddle()
    press(program, "3{down.repeat(3)}2{down}{down}o3", "Station A at 58.1, -5.1")
    shown = screen(program)
    expect shown.contains("1 inversion at 1 station") and not shown.contains("Station B")
    expect shown.contains("NOT SAVED") and codes(saved(spares()[0])) == ["M", "Q", "Od", "Qa"]
  })
}

test "the warning and the spare go once the survey's own file is saved" with scenarios {
  at_home(crag_north(), () => {
    program = start_and_meddle()
    press(program, "cL\rM\r", "Spare: ")
    write_file("survey.json", survey_json.encode(crag_north()))
    wait_for_retry()
    expect not screen(program).contains("NOT SAVED") and spares().is_empty()
    expect last_station("survey.json") == " L/M" and quit(program) == 0
  })
}

test "if no spare can be made, the screen says so and the survey is printed" with scenarios {
  at_home(crag_north(), () => {
    write_file(spares_folder, "in the way")
    program = start_and_meddle()
    press(program, "cL\rM\r", "no up-to-date spare")
    expect screen(program).contains("NOT SAVED") and quit(program) == 1
    expect program.terminal_output().contains(`"upper": "L"`)
    expect read_file(spares_folder) == "in the way"
  })
}

test "with no home folder, nothing is made and the survey is printed" with scenarios {
  settings = each<List<Str>>([], ["HOME="], ["HOME=/nowhere"])
  on_machine([("survey.json", survey_json.encode(crag_north()))], settings, () => {
    program = start_and_meddle()
    before = main_host().edit_disk(disk => (disk.files.keys(), disk.folders.keys()))
    press(program, "cL\rM\r", "no up-to-date spare")
    expect quit(program) == 1 and program.terminal_output().contains(`"upper": "L"`)
    expect main_host().edit_disk(disk => (disk.files.keys(), disk.folders.keys())) == before
  })
}

test "a spare that's behind isn't named, until a later try brings it up to date" with scenarios {
  at_home(crag_north(), () => {
    program = start_and_meddle()
    press(program, "cL\rM\r", "Spare: ")
    spare = named_spare(program) else panic("no spare is named")

    // A spare that has all the work needs no more room.
    main_host().edit_disk(disk => disk.free_bytes = 0)
    wait_for_retry()
    expect named_spare(program) == spare

    press(program, "cM\rOd\r", "no up-to-date spare")
    wait_for_retry()
    expect named_spare(program) is none and last_station(spare) == " L/M"
    if each(false, true) {
      expect quit(program) == 1 and program.terminal_output().contains(`"lower": "Od"`)
      return
    }

    main_host().edit_disk(disk => disk.free_bytes = 1 << 20)
    wait_for_retry()
    expect named_spare(program) == spare and spares() == [spare]
    expect last_station(spare) == " L/M M/Od"
  })
}

test "a spare that's removed or changed under the run is made again" with scenarios {
  at_home(crag_north(), () => {
    program = start_and_meddle()
    press(program, "cL\rM\r", "Spare: ")
    first = named_spare(program) else panic("no spare is named")
    is_changed = each(false, true)
    if is_changed { write_file(first, "mine") } else { scenarios.remove_file(first) }

    spare = if each(false, true) {
      wait_for_retry()
      named_spare(program)
    } else {
      expect quit(program) == 1
      spares().first_where(path => program.terminal_output().contains(path))
    }

    expect spare is some(path) and last_station(path) == " L/M"
    if is_changed { expect read_file(first) == "mine" }
  })
}

test "a spare that can't be removed is used again, and removed on quitting" with scenarios {
  at_home(crag_north(), () => {
    program = start_and_meddle()
    press(program, "cL\rM\r", "Spare: ")
    spare = spares()[0]
    main_host().edit_disk(disk => disk.denied = [spare])
    write_file("survey.json", survey_json.encode(crag_north()))
    wait_for_retry()
    expect not screen(program).contains("NOT SAVED") and spares() == [spare]

    main_host().edit_disk(disk => disk.denied = [])
    if each(false, true) {
      write_file("survey.json", "theirs")
      press(program, "cM\rOd\r", "Spare: ")
      expect spares() == [spare] and last_station(spare) == " L/M M/Od"
    } else {
      expect quit(program) == 0 and spares().is_empty()
    }
  })
}

test "a signal prints the spare's path too" with scenarios {
  at_home(crag_north(), () => {
    program = start_and_meddle()
    press(program, "cL\rM\r", "Spare: ")
    program.signal(:term)
    expect program.wait_for_exit(10s) == 143
    expect spares().size == 1 and program.terminal_output().contains(spares()[0])
  })
}

test "copies that make the same change at once each keep to their own spare" with scenarios {
  at_home(crag_north(), () => {
    copies = [start(), start(), start()]
    for program in copies { press(program, "", "quit") }
    write_file("survey.json", "theirs")
    for program in copies { program.type_text("cL\rM\r") }
    wait(1s)
    expect copies.filter_map(named_spare).sorted() == spares().sorted() and spares().size == 3

    // One of them gets the file, and removes its spare alone.
    write_file("survey.json", survey_json.encode(crag_north()))
    wait_for_retry()
    expect copies.filter_map(named_spare).sorted() == spares().sorted() and spares().size == 2
    expect (spares() + ["survey.json"]).all(path => last_station(path) == " L/M")
  })
}

test "a spare can be opened and worked on, and isn't removed when it's saved" with scenarios {
  at_home(crag_north(), () => {
    first = start_and_meddle()
    press(first, "cL\rM\r", "Spare: ")
    first.signal(:kill)
    spare = spares()[0]
    second = start(spare)
    press(second, "cM\rOd\r", "Recorded M over Od")
    expect quit(second) == 0 and spares() == [spare] and last_station(spare) == " L/M M/Od"
  })
}

test "whatever fails, what's shown is in a file unless the screen says it isn't" with scenarios {
  at_home(crag_north(), () => {
    earlier = "{spares_folder}/survey.json.000000.json"
    write_file(earlier, "an earlier run's")
    var promised = List<Text>()
    simulate(() => {
      program = start()
      wait(1s)
      write_file("survey.json", "theirs")
      for code in ["X", "Y", "Z"] {
        // The file comes back before the last change, so the spare is removed under faults too.
        if code == "Z" { write_file("survey.json", survey_json.encode(crag_north())) }
        program.type_text("2n{code}\r\r")
        wait(1s)
        shown = screen(program)
        if shown.contains("Recorded unit {code}.") and not shown.contains("no up-to-date spare") {
          promised.push(code)
          expect codes(saved(named_spare(program) else "survey.json")).has(code)
        }
      }

      _ = quit(program)
    })

    ours = spares().filter(path => path != earlier)
    expect read_file(earlier) == "an earlier run's" and ours.size <= 1
    expect (ours + ["survey.json"]).any(path => promised.all(code => codes(saved(path)).has(code)))
  })
}
