// Adds, edits and moves units at the keyboard.
import server/scenarios { run_command }
import ./desk { Desk, clear_field, down, escape, up }
import ./machine { press, quit, start, with_survey }
import ./samples { codes, knockan, legend, recorded, two_inversions }
import ./survey { Survey }

test "a legend is typed in from oldest to youngest" {
  var desk = Desk(Survey.new())
  expect desk.press("").contains("There are no units yet")
  expect desk.press("nL\rLewisian Gneiss\rn T \r\rnCq\rquartzite\r").contains("Recorded unit Cq.")
  expect codes(desk.app.survey) == ["L", "T", "Cq"] and not desk.session.has_quit()
  _ = desk.press("{up}{up}nM\r\r")
  expect codes(desk.app.survey) == ["L", "M", "T", "Cq"]
}

test "a blank or taken code is refused, and the form stays open to be corrected" {
  var desk = Desk(legend())
  expect desk.press("2n \rSalterella Grit\r").contains("A unit needs a code.")
  expect desk.press("\tCq\r\r").contains("Another unit has the code Cq.")
  expect desk.press("\t{clear_field}Cs\r\r").contains("Salterella Grit")
  expect codes(desk.app.survey) == ["L", "Cs", "M", "T", "Cq", "Cf", "Od"]
}

test "a code that looks like another unit's is refused, for a new unit or an old one" {
  var desk = Desk(legend())
  _ = desk.press("2n\u{e9}\r\r{up}")
  code = each("e\u{301}", "\u{e9} ", "\u{e9}\u{200b}")
  screen = desk.press("{each("n", "e")}{clear_field}{code}\r\r")
  expect screen.contains("Another unit has the code \u{e9}.")
  expect codes(desk.app.survey) == ["L", "\u{e9}", "M", "T", "Cq", "Cf", "Od"]
}

test "a unit is renamed, unless the form is canceled" {
  var desk = Desk(knockan())
  _ = desk.press("2ex{escape}")
  expect desk.app.revision == 0
  expect desk.press("eg\r Complex\r").contains("Lewisian Gneiss Complex")
  expect recorded(desk.app.survey)[0] == "K1: T/Lg Cq/T"
}

test "a unit moves along the column, and stops at its ends" {
  var desk = Desk(legend())
  expect desk.press("2oYY").contains("L is now younger than T.")
  expect codes(desk.app.survey) == ["M", "T", "L", "Cq", "Cf", "Od"]
  _ = desk.press("YYYYYo")
  expect codes(desk.app.survey) == ["M", "T", "Cq", "Cf", "L", "Od"]
}

test "a Latin A and a Cyrillic one are two units, and each is picked by its own code"
    with scenarios {
  with_survey(two_inversions(), () => {
    program = start()
    press(program, "2{down.repeat(3)}nA\r\r", "Recorded unit A.")
    press(program, "n\u{410}\r\r", "Recorded unit \u{410}.")
    press(program, "1cA\r\u{410}\r", "3 inversions at 2 stations")
    expect quit(program) == 0
    expect run_command("survey.json --report").stdout.lines().last() == "  A over younger \u{410}"
  })
}
