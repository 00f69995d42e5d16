// Open issues that the latest form leaves out.
import ../form { Form, Question }
import ./helpers {
  answers, each_report, example, february, for_factory, for_inspector, march, with_usual_remedies,
}

fn titles(report: Str) -> List<Text> {
  report.lines().filter(line => line.starts_with("[")).map(line => Text(line))
}

test "an open issue stays in both reports when the latest form leaves it out" {
  forms = [with_usual_remedies(example()), Form { ..february([]), questions: [] }]
  summary = """
    Issues: 0 established, 0 suspected, 0 unsupported
    Overall rating: critical
    Open issues: 2 (1 overdue)

    """
  sections = """

    [overtime] Is overtime voluntary?
      Progress: not rechecked, open since 2027-01-05
      Missing: answers from at least 3 workers; an answer from Boiler room, Cutting, Sewing
      Carried rating: high
      Action: Make overtime voluntary.
      Due: 2027-02-04

    [exits] Are emergency exits unlocked?
      Progress: not rechecked, open since 2027-01-05
      Missing: an observation or other document showing compliance in Cutting
      Carried rating: critical
      Action: Unlock the east door.
      Due: 2027-01-06, overdue

    """
  expect for_inspector(forms).ends_with(summary + sections)

  told = sections.lines().filter(line => not line.contains("Missing:")).join("\n") + "\n"
  expect for_factory(forms).ends_with(summary + told)
}

test "unlisted issues come last, in the order that they opened, with their last id and wording" {
  var second = with_usual_remedies(
    february(
      answers("overtime", :compliance, ["W01", "W09", "W15"])
        + answers("union", :violation, ["W01", "W02", "W03"])
        + answers("age", :violation, ["W01", "W02", "W03"])
    )
  )
  second.questions.reverse()
  second.questions[2] = Question { id: "EXITS", text: "Can all get out?", severity: :minor }

  var third = with_usual_remedies(march([]))
  third.questions = [Question { id: "heat", text: "Is it cool?", severity: :minor }]
  expect titles(each_report([with_usual_remedies(example()), second, third])) == [
    "[heat] Is it cool?",
    "[EXITS] Can all get out?",
    "[age] Are all workers of legal age?",
    "[union] Are union members treated equally?",
  ]
}
