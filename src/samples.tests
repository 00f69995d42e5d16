// Short ways for tests to write their inputs, and to read a report.
import time
import ./evidence { Evidence, Source, Stance }
import ./form { Department, Entry, Form, Question }
import ./verdict { EstablishedWhen, Standard, WidespreadWhen }

pub fn reports(worker: Str, department: Str = "Sewing") -> Evidence {
  Evidence { source: :interview(worker), department, shows: :violation }
}

pub fn denies(worker: Str, department: Str = "Sewing") -> Evidence {
  Evidence { source: :interview(worker), department, shows: :compliance }
}

pub fn exhibit(source: Source, shows: Stance, department: Str = "Sewing") -> Evidence {
  Evidence { source, department, shows }
}

pub const usual = Standard {
  established: EstablishedWhen { workers: 3, percent: 30, source_kinds: 2 },
  widespread: WidespreadWhen { workers: 5, percent: 50, departments: 2 },
}

// One interview with each of that many different workers.
pub fn interviews(reporting: Int, denying: Int, department: Str = "Sewing") -> List<Evidence> {
  List.filled_by(reporting, n => reports("{department} R{n}", department))
    + List.filled_by(denying, n => denies("{department} D{n}", department))
}

// A form with one question and three departments, which lists each worker that the evidence names.
pub fn form_with(items: [Evidence]) -> Form {
  departments = ["Cutting", "Sewing", "Boiler"].map(name => {
    var interviewees = List<Text>()
    for item in items {
      if item.source is :interview(id) and item.department == name { interviewees.push_unique(id) }
    }

    Department { name, interviewees }
  })

  Form {
    factory: "Lotus",
    date: time.Date { year: 2027, month: 1, day: 5 },
    minimum_group: 3,
    standard: usual,
    departments,
    questions: [Question { id: "pay", text: "Is overtime paid?", severity: :serious }],
    evidence: items.map(item => Entry {
      question: "pay",
      source: item.source,
      department: item.department,
      shows: item.shows,
      note: item.note,
    }),
  }
}

// Workers W01 and up are dealt to the departments in turn. All answer, and those numbered report.
pub fn survey(departments: [(Text, Int)], reporting: [Int]) -> Form {
  var items = List<Evidence>()
  for (name, size) in departments {
    for _ in 0..size {
      number = items.size + 1
      id = "W{number.zero_pad(2)}"
      items.push(if reporting.has(number) { reports(id, name) } else { denies(id, name) })
    }
  }

  form_with(items)
}

pub const with_boiler: List<(Text, Int)> = [("Sewing", 10), ("Boiler", 1)]

// The inspector rates these high and medium, but the factory is told "at least medium" of both.
pub fn boiler_room_spoke() -> Form { survey(with_boiler, [1, 2, 3, 11]) }
pub fn boiler_room_kept_quiet() -> Form { survey(with_boiler, [1, 2, 3, 4]) }

// Returns the rows of counts in the factory's version, such as "Sewing: 5 of 8". They stand under
// an issue's total, so they're its only lines that are indented twice.
pub fn rows_in(report: Str) -> List<Text> {
  report.lines().filter(line => line.starts_with("    ")).map(line => Text(line))
}
