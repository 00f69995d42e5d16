// The evidence on one issue, and how it's counted.
import json { Json }
import ./counting { count_different, set_counts_each_once }

pub type Source =
  | interview(Text)    // holds the interviewee's identifier
  | observation        // what an inspector saw
  | management_record  // a payroll, a time sheet or another document that management keeps
  | other_document     // a worker's pay slip, a clinic's letter and the like

pub type Stance = violation | compliance

pub Source is Json
pub Stance is Json

// Names are compared exactly here, so each worker and department must have a single spelling.
pub data Evidence { source: Source, department: Text, shows: Stance, note: Text = "" }

// The workers who were asked about an issue, split by whether they reported a violation.
pub data Headcount { reporting: Size, not_reporting: Size }

pub fn Headcount.asked(self) -> Int { @reporting + @not_reporting }

// All that a verdict may depend on. Documents and observations of compliance have no place in it.
pub data Tally {
  workers: Headcount,
  departments: Size,  // how many have evidence of a violation
  is_observed: Bool,
  is_admitted: Bool,  // management's own records show the violation
  is_in_other_documents: Bool,
}

pub spec fn has_said(evidence: [Evidence], worker: Text, stance: Stance) -> Bool {
  any item in evidence { item.source == :interview(worker) and item.shows == stance }
}

// These three lists have a name for each matching item of evidence, with repeats.
pub spec fn speakers(evidence: [Evidence], stance: Stance) -> [Text] {
  claim every worker: Text { result.has(worker) == has_said(evidence, worker, stance) }

  evidence.filter_map(item => if item.source is :interview(worker) and item.shows == stance {
    some(worker)
  } else {
    none
  })
}

pub spec fn deniers(evidence: [Evidence]) -> [Text] {
  claim every worker: Text {
    result.has(worker)
      == (has_said(evidence, worker, :compliance) and not has_said(evidence, worker, :violation))
  }

  speakers(evidence, :compliance).filter(worker => not has_said(evidence, worker, :violation))
}

pub spec fn places(evidence: [Evidence]) -> [Text] {
  claim every name: Text {
    result.has(name)
      == any item in evidence { item.department == name and item.shows == :violation }
  }

  evidence.filter(item => item.shows == :violation).map(item => item.department)
}

// True if `count` has each worker who answered in this evidence once, on the right side.
pub spec fn is_count_of(count: Headcount, evidence: [Evidence]) -> Bool {
  count.reporting == count_different(speakers(evidence, :violation))
    and count.not_reporting == count_different(deniers(evidence))
}

// Returns the workers who took this stance at least once.
pub fn workers_saying(evidence: [Evidence], stance: Stance) -> Set<Text> {
  claim every worker: Text { result.has(worker) == has_said(evidence, worker, stance) }

  var workers = Set<Text>()
  for item in evidence {
    if item.source is :interview(worker) and item.shows == stance { workers.add(worker) }
  }

  workers
}

// A worker who both reports and denies a violation counts as reporting it, in whichever order,
// since a denial may have been coached.
pub fn count_workers(evidence: [Evidence]) -> Headcount {
  claim is_count_of(result, evidence)
  claim (result.reporting > 0)
    == any item in evidence { item.source is :interview(_) and item.shows == :violation }

  reporting = workers_saying(evidence, :violation)
  not_reporting = workers_saying(evidence, :compliance).difference(reporting)
  proof set_counts_each_once(reporting, speakers(evidence, :violation))
  proof set_counts_each_once(not_reporting, deniers(evidence))
  Headcount { reporting: reporting.size, not_reporting: not_reporting.size }
}

pub fn count_departments(evidence: [Evidence]) -> Size {
  claim result == count_different(places(evidence))

  var departments = Set<Text>()
  for item in evidence {
    if item.shows == :violation { departments.add(item.department) }
  }

  proof set_counts_each_once(departments, places(evidence))
  departments.size
}

pub fn source_shows(evidence: [Evidence], source: Source, stance: Stance) -> Bool {
  evidence.any(item => item.source == source and item.shows == stance)
}

pub fn Tally.of(evidence: [Evidence]) -> Tally {
  Tally {
    workers: count_workers(evidence),
    departments: count_departments(evidence),
    is_observed: source_shows(evidence, :observation, :violation),
    is_admitted: source_shows(evidence, :management_record, :violation),
    is_in_other_documents: source_shows(evidence, :other_document, :violation),
  }
}

// Counts how many of interviews, observations and documents show a violation.
pub fn Tally.source_kinds(self) -> Int {
  Int(@workers.reporting > 0) + Int(@is_observed) + Int(@is_admitted or @is_in_other_documents)
}

// Departments come in order of name, since the order of entry could show who spoke first.
pub fn by_department(evidence: [Evidence]) -> Map<Text, List<Evidence>> {
  claim every item in evidence { result.has(item.department) }
  claim every name, there in result {
    every item: Evidence {
      there.has(item) == (evidence.has(item) and item.department == name)
    }
  }

  evidence.sorted_by(item => item.department[..]).group_by(item => item.department)
}
