// The evidence on one issue, and how it's counted.
import json { Json }

pub type Source =
  | interview(Text)    // holds the interviewee's identifier
  | observation        // what an inspector saw
  | management_record  // a payroll, a time sheet or another document that management keeps
  | other_document     // a worker's pay slip, a clinic's letter and the like

pub type Stance = violation | compliance

pub Source is Json
pub Stance is Json

// Names are compared exactly here, so each worker and department must have a single spelling.
pub data Evidence { source: Source, department: Text, shows: Stance, note: Text = "" }

// The workers who were asked about an issue, split by whether they reported a violation.
pub data Headcount { reporting: Size, not_reporting: Size }

pub fn Headcount.asked(self) -> Int { @reporting + @not_reporting }

// All that a verdict may depend on. Documents and observations of compliance have no place in it.
pub data Tally {
  workers: Headcount,
  departments: Size,  // how many have evidence of a violation
  is_observed: Bool,
  is_admitted: Bool,  // management's own records show the violation
  is_in_other_documents: Bool,
}

// Returns the workers who took this stance at least once.
pub fn workers_saying(evidence: [Evidence], stance: Stance) -> Set<Text> {
  claim every worker: Text {
    result.has(worker)
      == any item in evidence { item.source == :interview(worker) and item.shows == stance }
  }

  var workers = Set<Text>()
  for item in evidence {
    if item.source is :interview(worker) and item.shows == stance { workers.add(worker) }
  }

  workers
}

// A worker who both reports and denies a violation counts as reporting it, in whichever order,
// since a denial may have been coached.
pub fn count_workers(evidence: [Evidence]) -> Headcount {
  claim (result.reporting > 0)
    == any item in evidence { item.source is :interview(_) and item.shows == :violation }

  reporting = workers_saying(evidence, :violation)
  prove every item in evidence {
    if item.source is :interview(worker) and item.shows == :violation { reporting.has(worker) }
  }

  not_reporting = workers_saying(evidence, :compliance).difference(reporting)
  Headcount { reporting: reporting.size, not_reporting: not_reporting.size }
}

fn affected_departments(evidence: [Evidence]) -> Set<Text> {
  claim every name: Text {
    result.has(name)
      == any item in evidence { item.department == name and item.shows == :violation }
  }

  var departments = Set<Text>()
  for item in evidence {
    if item.shows == :violation { departments.add(item.department) }
  }

  departments
}

pub fn source_shows(evidence: [Evidence], source: Source, stance: Stance) -> Bool {
  evidence.any(item => item.source == source and item.shows == stance)
}

pub fn Tally.of(evidence: [Evidence]) -> Tally {
  Tally {
    workers: count_workers(evidence),
    departments: affected_departments(evidence).size,
    is_observed: source_shows(evidence, :observation, :violation),
    is_admitted: source_shows(evidence, :management_record, :violation),
    is_in_other_documents: source_shows(evidence, :other_document, :violation),
  }
}

// Counts how many of interviews, observations and documents show a violation.
pub fn Tally.source_kinds(self) -> Int {
  Int(@workers.reporting > 0) + Int(@is_observed) + Int(@is_admitted or @is_in_other_documents)
}
