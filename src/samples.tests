// Short ways for tests to write their inputs.
import ./evidence { Evidence, Source, Stance }
import ./verdict { EstablishedWhen, Standard, WidespreadWhen }

pub fn reports(worker: Str, department: Str = "Sewing") -> Evidence {
  Evidence { source: :interview(worker), department, shows: :violation }
}

pub fn denies(worker: Str, department: Str = "Sewing") -> Evidence {
  Evidence { source: :interview(worker), department, shows: :compliance }
}

pub fn exhibit(source: Source, shows: Stance, department: Str = "Sewing") -> Evidence {
  Evidence { source, department, shows }
}

pub const usual = Standard {
  established: EstablishedWhen { workers: 3, percent: 30, source_kinds: 2 },
  widespread: WidespreadWhen { workers: 5, percent: 50, departments: 2 },
}

// One interview with each of that many different workers.
pub fn interviews(reporting: Int, denying: Int, department: Str = "Sewing") -> List<Evidence> {
  List.filled_by(reporting, n => reports("{department} R{n}", department))
    + List.filled_by(denying, n => denies("{department} D{n}", department))
}
