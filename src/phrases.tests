import ./factory_report { FactoryReport }
import ./inspection { Inspection }
import ./inspector_report
import ./samples { denies, form_with, interviews, reports }

// Between them, these can start a line, clear the screen and show "10W" as "W01".
test "no entered text can add a line to a report, or control how it's shown" {
  control = each("\n", "\r", "\u{85}", "\u{2028}", "\u{1b}", "\u{202e}")
  both_answers = [reports("Z{control}1"), denies("Z{control}1")]
  var entered = form_with(both_answers + interviews(3, 3) + interviews(3, 3, "Cutting"))
  entered.factory = "Lo{control}tus"
  entered.departments[0].name = "Cut{control}ting"
  entered.questions[0].id = "pay{control}1"
  entered.questions[0].text = "Is overtime{control}paid?"
  for edit entry in entered.evidence {
    entry.question = entered.questions[0].id
    entry.department = none
    entry.note = "Un{control}paid."
  }

  inspected = Inspection.of(entered)
  for report in [inspector_report.render(inspected), FactoryReport.of(inspected).render()] {
    expect report.contains("Cut ting") or report.contains("Cut\u{fffd}ting")
    expect ["Z", "Lo", "Cut", "pay", "overtime", "Un"].all(
      word => not report.contains(word + control)
    )
  }
}
