// Short ways for tests to write their inputs.
import ./evidence { Evidence, Source, Stance }

pub fn reports(worker: Str, department: Str = "Sewing") -> Evidence {
  Evidence { source: :interview(worker), department, shows: :violation }
}

pub fn denies(worker: Str, department: Str = "Sewing") -> Evidence {
  Evidence { source: :interview(worker), department, shows: :compliance }
}

pub fn exhibit(source: Source, shows: Stance, department: Str = "Sewing") -> Evidence {
  Evidence { source, department, shows }
}
