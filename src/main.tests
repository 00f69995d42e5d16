// These tests run the real main on a simulated machine.
import server/scenarios { CommandResult, run_command, start_command }
import /findings { Inspection, render_for_inspector }

const example: [u8] = embed "../examples/lotus.json"
const later_example: [u8] = embed "../examples/lotus-february.json"

fn with_tool(scene: fn()) {
  scenarios.run(main, autostart: false, files: [("lotus.json", example.utf8_lossy())], scene)
}

// Returns the message that refuses the example after one change to its text.
fn refusal(command: Str, from: Str, to: Str) -> Text {
  outcome = run_command("{command} -", input: example.utf8_lossy().replace(from, to))
  expect outcome.exit_code == 1 and outcome.stdout == ""
  outcome.stderr.trim_prefix("findings: ").trim_end()
}

test "the inspector's report on the example" with scenarios {
  with_tool(() => {
    outcome = run_command("inspector lotus.json")
    expect outcome.exit_code == 0
    expect outcome.stdout.contains("Issues: 2 established, 1 suspected, 1 unsupported\n")
    expect outcome.stdout.contains("In Boiler room (1 of 1 reporting):\n")
  })
}

test "the factory's report on the example" with scenarios {
  expected = """
    FACTORY REPORT
    Workers are counted only where at least 3 reported a violation and 3 did not.
    Where there is no count, workers may or may not have been asked.
    Where no scope is given, a violation may be isolated or widespread.

    Factory: Lotus Garment Co.
    Inspected: 2027-01-05
    Issues: 2 established, 1 suspected, 1 unsupported
    Overall rating: critical

    [overtime] Is overtime voluntary?
      Finding: established, widespread
      Rating: high
      Factory records that show compliance do not overturn this.
      Workers reporting a violation: 9 of 15
        Sewing: 5 of 8
        All other departments: 4 of 7

    [exits] Are emergency exits unlocked?
      Finding: established
      Rating: critical

    [union] Are union members treated equally?
      Finding: suspected
      Rating: follow up

    [age] Are all workers of legal age?
      Finding: unsupported
      Rating: no finding

    """
  with_tool(() => {
    expect run_command("factory lotus.json") == CommandResult { stdout: expected }
  })
}

test "the factory's report on both examples" with scenarios {
  ending = """
    Factory: Lotus Garment Co.
    Inspected: 2027-02-04
    Issues: 1 established, 0 suspected, 2 unsupported
    Overall rating: critical
    Open issues: 2 (0 overdue)

    [overtime] Is overtime voluntary?
      Finding: unsupported
      Rating: no finding
      Progress: resolved

    [exits] Are emergency exits unlocked?
      Finding: unsupported
      Rating: no finding
      Progress: not rechecked, open since 2027-01-05
      Carried rating: critical

    [union] Are union members treated equally?
      Finding: established
      Rating: at least medium
      Progress: new
      Action: Treat members equally.
      Due: 2027-02-18

    """
  with_tool(() => {
    outcome = run_command("factory lotus.json -", input: later_example.utf8_lossy())
    expect outcome.exit_code == 0 and outcome.stdout.ends_with(ending)
  })
}

test "nothing is printed for the factory if a question names an interviewee" with scenarios {
  with_tool(() => {
    expect refusal("factory", "Are union members", "Is W04").contains("interviewee 'W04'")
  })
}

test "a mistake in the form is refused, with its place" with scenarios {
  with_tool(() => {
    expect refusal("inspector", `["W15"]`, "[]") == "evidence[16]: interviewee 'W15' isn't listed"
    expect refusal("inspector", `group": 3`, `group": 1`) == `"minimum_group": must be at least 2`
    expect refusal("inspector", ": 30", ": 101")
      == `"standard.established.percent": must be 0 to 100`
    expect refusal("inspector", "_suffices", "_sufices").contains("observation_sufices")
  })
}

test "two spellings of a worker stop both reports, and both are in the message" with scenarios {
  with_tool(() => {
    message = refusal(each("inspector", "factory"), `["W15"]`, `["W15", "Sophéa", "Sophea"]`)
    expect message.contains("'Sophéa'") and message.contains("'Sophea'")
  })
}

test "a missing file and lost output each have an exit code" with scenarios {
  with_tool(() => {
    expect run_command("inspector x")
      == CommandResult { exit_code: 2, stderr: "findings: \"x\": no such file or folder\n" }

    process = start_command("inspector lotus.json")
    process.close_output()
    expect process.wait_for_exit(1m) == 3
  })
}

test "a damaged form is reported on or refused, without a panic" (position: u16, new_byte: u8?) {
  var input = copy example
  index = Int(position) % input.size
  if new_byte is some(byte) { input[index] = byte } else { input.truncate(index) }
  inspected = Inspection.of(Form.parse(input)) catch _ { return }
  expect render_for_inspector(inspected).contains("Overall rating")
  protected = FactoryReport.of(inspected) catch _ { return }
  expect protected.render().contains("Overall rating")
}

// Gives the command the example, and then a February that has one change to its text.
fn with_february(command: Str, from: Str, to: Str) -> CommandResult {
  february = example.utf8_lossy().replace("2027-01-05", "2027-02-04").replace(from, to)
  run_command("{command} lotus.json -", input: february)
}

test "both commands take several forms, and report on the latest" with scenarios {
  with_tool(() => {
    (date, latest) = each(("2027-02-04", "2027-02-04"), ("2026-12-31", "2027-01-05"))
    outcome = with_february(each("inspector", "factory"), "2027-02-04", date)
    expect outcome.exit_code == 0 and outcome.stdout.contains("Inspected: {latest}\n")
  })
}

test "with several forms, a refusal says which" with scenarios {
  (from, to, reason) = each(
    (
      "Lotus",
      "Lily",
      "the factory is 'Lily Garment Co.', but another form has 'Lotus Garment Co.'",
    ),
    (`["W15"]`, "[]", "evidence[16]: interviewee 'W15' isn't listed"),
    (`group": 3`, `group": 1`, `"minimum_group": must be at least 2`),
  )
  with_tool(() => {
    expect with_february(each("inspector", "factory"), from, to)
      == CommandResult { exit_code: 1, stderr: "findings: standard input: {reason}\n" }
  })
}

test "a form that's given twice is refused, and so is none at all" with scenarios {
  command = each("inspector", "factory")
  with_tool(() => {
    expect run_command("{command} lotus.json lotus.json") == CommandResult {
      exit_code: 1,
      stderr: "findings: lotus.json: another form is dated 2027-01-05 too\n",
    }

    expect run_command(command).exit_code == 2
  })
}

test "a remedy with a blank action or too many days stops both reports" with scenarios {
  (action, days, reason) = each(
    (" ", 1, `action": can't be blank`),
    ("Unlock it.", -1, `days": must be 0 to 3650`),
    ("Unlock it.", 3651, `days": must be 0 to 3650`),
  )
  remedy = `"id": "exits", "remedy": {"action": "` + action + `", "days": ` + "{days}},"
  with_tool(() => {
    expect refusal(each("inspector", "factory"), `"id": "exits",`, remedy)
      == `"questions[1].remedy.` + reason
  })
}

// Returns the example with a remedy for one of its questions.
fn example_with_remedy(id: Str, action: Str, days: Int) -> Text {
  field = "\"id\": \"{id}\","
  remedy = "\"remedy\": \{\"action\": \"{action}\", \"days\": {days}},"
  example.utf8_lossy().replace(field, field + remedy)
}

test "nothing is printed for the factory if an earlier action names an interviewee" with scenarios {
  with_tool(() => {
    scenarios.write_file("january.json", example_with_remedy("exits", "Repay W01.", 1))
    outcome = run_command("factory january.json -", input: later_example.utf8_lossy())
    expect outcome.exit_code == 1 and outcome.stdout == ""
    expect outcome.stderr.contains("interviewee 'W01'")
  })
}

test "a remedy can't fall due after the year 9999, even if it isn't ordered" with scenarios {
  (command, days) = (each("inspector", "factory"), each(0, 1))
  input = example_with_remedy("age", "Check ages.", days).replace("2027-01-05", "9999-12-31")
  with_tool(() => {
    outcome = run_command("{command} -", input: input)
    if days == 0 {
      expect outcome.exit_code == 0 and outcome.stdout.contains("[age] ")
      expect not outcome.stdout.contains("Action:")
    } else {
      expect outcome == CommandResult {
        exit_code: 1,
        stderr: "findings: the remedy for 'age' would fall due after the year 9999\n",
      }
    }
  })
}

test "a factory's name needs a letter or a digit" with scenarios {
  with_tool(() => {
    expect refusal(each("inspector", "factory"), "Lotus Garment Co.", each("", "  ", "***"))
      == "each factory needs a name with a letter or a digit"
  })
}

test "a number will do as a factory's name, and so will Khmer" with scenarios {
  name = each("7", "រោងចក្រ")
  input = example.utf8_lossy().replace("Lotus Garment Co.", name)
  with_tool(() => {
    outcome = run_command("{each("inspector", "factory")} -", input: input)
    expect outcome.exit_code == 0 and outcome.stdout.contains("Factory: {name}\n")
  })
}

test "the form with a blank factory is the one refused, in either order" with scenarios {
  february =
    example.utf8_lossy().replace("2027-01-05", "2027-02-04").replace("Lotus Garment Co.", "???")
  files = each("lotus.json february.json", "february.json lotus.json")
  with_tool(() => {
    scenarios.write_file("february.json", february)
    outcome = run_command("{each("inspector", "factory")} {files}")
    expect outcome.exit_code == 1 and outcome.stdout == ""
    expect outcome.stderr.starts_with("findings: february.json: ")
  })
}
