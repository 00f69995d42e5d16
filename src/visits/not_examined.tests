// Questions that have no evidence.
import ../form { Form }
import ./helpers { each_report, example, february, january }

test "both reports say which questions nobody looked into, and how many" {
  var entered = example()
  entered.evidence.retain(entry => entry.question != "age")
  report = each_report([entered])
  expect report.contains("1 unsupported\nNot examined: 1 of 4\nOverall rating: critical\n")
  expect report.count("No evidence was entered.") == 1
  expect report.ends_with("""
    [age] Are all workers of legal age?
      Finding: unsupported
      Rating: no finding
      No evidence was entered.

    """)
}

test "a form with no evidence doesn't read as a clean inspection" {
  expect each_report([january([])]).contains("""
    Issues: 0 established, 0 suspected, 4 unsupported
    Not examined: 4 of 4
    Overall rating: no finding

    [overtime]
    """)
}

test "an open issue with no evidence says so last, but only if the latest form lists it" {
  later = february([])
  report = each_report([example(), later])
  expect report.contains("Not examined: 4 of 4\n")
  expect report.contains("  Carried rating: critical\n  No evidence was entered.\n\n[union]")

  unlisting = each_report([example(), Form { ..later, questions: [] }])
  expect not unlisting.contains("Not examined:") and not unlisting.contains("No evidence")
}
