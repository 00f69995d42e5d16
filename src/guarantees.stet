// The guarantees about one visit, in this order:
// - Repeats and records of compliance change no verdict.
// - One worker's word neither establishes a violation nor makes it widespread.
// - More signs of a violation never soften a verdict.
// - A swap of two workers' answers shows the factory nothing, except in the rows.
import ./counting {
  are_swapped, more_names_count_more, one_name_counts_once, same_names_same_count,
  swapped_names_same_count,
}
import ./evidence {
  Evidence, Source, Stance, Tally, count_workers, deniers, places, source_shows, speakers,
}
import ./factory_report { Finding }
import ./factory_verdict { exhibits_in }
import ./form { Department, Entry, Form, GroupSize }
import ./inspection { Inspection, Issue }
import ./reading {
  are_issues_of, are_readings_of, entries_on, is_reading_of, is_unambiguous, same_name,
}
import ./verdict { Severity, Standard, weigh }

// An item bears on a verdict unless it's a document or an observation of compliance.
spec fn has_weight(item: Evidence) -> Bool {
  item.source is :interview(_) or item.shows == :violation
}

// True if all that has weight in `part` is also said in `whole`, in any words and any order.
spec fn is_covered(part: [Evidence], whole: [Evidence]) -> Bool {
  every item in part {
    if has_weight(item) {
      any other in whole {
        other.source == item.source
          and other.department == item.department
          and other.shows == item.shows
      }
    }
  }
}

// Repeating, rewording or reordering evidence changes no count and no verdict. Nor does adding any
// number of records that show compliance.
pub proof fn repeats_and_clean_records_change_nothing(
  a: [Evidence],
  b: [Evidence],
  standard: Standard,
  severity: Severity,
) {
  require is_covered(a, b), is_covered(b, a)

  claim Tally.of(a) == Tally.of(b)
  claim weigh(a, standard, severity) == weigh(b, standard, severity)

  same_names_same_count(speakers(a, :violation), speakers(b, :violation))
  same_names_same_count(deniers(a), deniers(b))
  same_names_same_count(places(a), places(b))
}

// True if two entries give the same answer from the same source, however their names are spelled.
spec fn says_the_same(a: Entry, b: Entry) -> Bool {
  same_name(a.question, b.question) and a.shows == b.shows and match a.source {
    :interview(worker) => b.source is :interview(other) and same_name(worker, other)
    else => a.source == b.source
      and a.department is some(name)
      and b.department is some(other)
      and same_name(name, other)
  }
}

spec fn are_entries_covered(part: [Entry], whole: [Entry]) -> Bool {
  every entry in part {
    if entry.source is :interview(_) or entry.shows == :violation {
      any other in whole { says_the_same(entry, other) }
    }
  }
}

// The same holds from the form onward, even if a repeat spells its worker another way.
pub proof fn repeats_and_clean_records_in_a_form_change_nothing(a: Form, b: Form) {
  require a.departments == b.departments, a.questions == b.questions, a.standard == b.standard
  require are_entries_covered(a.evidence, b.evidence), are_entries_covered(b.evidence, a.evidence)

  claim if Inspection.of(a) returns first and Inspection.of(b) returns second {
    every at, issue in first.issues {
      Tally.of(issue.evidence) == Tally.of(second.issues[at].evidence)
        and issue.verdict() == second.issues[at].verdict()
    }
  }

  if Inspection.of(a) returns first and Inspection.of(b) returns second {
    prove every at, issue in first.issues {
      Tally.of(issue.evidence) == Tally.of(second.issues[at].evidence)
        and issue.verdict() == second.issues[at].verdict()
    } by {
      other = second.issues[at]
      ours = entries_on(a.evidence, issue.id)
      theirs = entries_on(b.evidence, issue.id)
      each_question_is_covered(a.evidence, b.evidence, issue.id)
      each_question_is_covered(b.evidence, a.evidence, issue.id)
      prove other.id == issue.id and are_readings_of(issue.evidence, ours, a.departments)
      prove are_readings_of(other.evidence, theirs, a.departments)
      readings_are_covered(issue.evidence, ours, other.evidence, theirs, a.departments)
      readings_are_covered(other.evidence, theirs, issue.evidence, ours, a.departments)
      repeats_and_clean_records_change_nothing(
        issue.evidence, other.evidence, issue.standard, issue.severity,
      )
    }
  }
}

proof fn each_question_is_covered(part: [Entry], whole: [Entry], question: Text) {
  require are_entries_covered(part, whole)

  claim are_entries_covered(entries_on(part, question), entries_on(whole, question))
}

proof fn readings_are_covered(
  part: [Evidence],
  part_entries: [Entry],
  whole: [Evidence],
  whole_entries: [Entry],
  departments: [Department],
) {
  require is_unambiguous(departments), are_entries_covered(part_entries, whole_entries)
  require are_readings_of(part, part_entries, departments)
  require are_readings_of(whole, whole_entries, departments)

  claim is_covered(part, whole)
}

// One worker's word can't establish a violation when the standard asks for more than one voice.
pub proof fn one_voice_is_not_agreement(
  items: [Evidence],
  worker: Text,
  standard: Standard,
  severity: Severity,
) {
  require standard.established.workers > 1, standard.established.source_kinds > 1
  require every item in items {
    item.shows == :compliance or item.source == :interview(worker)
  }

  claim weigh(items, standard, severity).status != :established

  one_name_counts_once(speakers(items, :violation), worker)
}

// Nor can one worker make it widespread, when the standard asks for more than one of each.
pub proof fn one_voice_is_not_widespread(
  items: [Evidence],
  worker: Text,
  department: Text,
  standard: Standard,
  severity: Severity,
) {
  require standard.widespread.workers > 1, standard.widespread.departments > 1
  require every item in items {
    item.shows == :compliance
      or (item.source == :interview(worker) and item.department == department)
  }

  claim weigh(items, standard, severity).scope != :widespread

  one_name_counts_once(speakers(items, :violation), worker)
  one_name_counts_once(places(items), department)
}

// Coming forward never helps the factory: more evidence of a violation can't lower a status, narrow
// a scope or soften a rating.
pub proof fn more_signs_never_soften(
  before: [Evidence],
  after: [Evidence],
  standard: Standard,
  severity: Severity,
) {
  require every item in before { after.has(item) }
  require every item in after { before.has(item) or item.shows == :violation }

  spec was = weigh(before, standard, severity)
  spec now = weigh(after, standard, severity)
  claim Int(now.status) >= Int(was.status) and Int(now.rating) >= Int(was.rating)
  claim if was.scope == :widespread { now.scope == :widespread }

  more_names_count_more(speakers(before, :violation), speakers(after, :violation))
  more_names_count_more(deniers(after), deniers(before))
  more_names_count_more(places(before), places(after))
}

// True if `x` and `y` have each other's answers in `b`, and all else is said as in `a`.
spec fn is_swap(a: [Evidence], b: [Evidence], x: Text, y: Text) -> Bool {
  exhibits_in(a) == exhibits_in(b)
    and are_swapped(speakers(a, :violation), speakers(b, :violation), x, y)
    and are_swapped(speakers(a, :compliance), speakers(b, :compliance), x, y)
}

// The factory can't tell which of two workers gave which answer, except by the rows that it's
// shown.
pub proof fn a_swap_shows_only_in_the_rows(
  a: Issue,
  b: Issue,
  x: Text,
  y: Text,
  minimum: GroupSize,
) {
  require a.id == b.id, a.question == b.question, a.severity == b.severity, a.standard == b.standard
  require is_swap(a.evidence, b.evidence, x, y)

  claim if Finding.of(a, minimum) returns was and Finding.of(b, minimum) returns now {
    if (was.workers?.groups else []) == (now.workers?.groups else []) { was == now }
  }

  swapped_names_same_count(speakers(a.evidence, :violation), speakers(b.evidence, :violation), x, y)
  swapped_names_same_count(deniers(a.evidence), deniers(b.evidence), x, y)
  prove count_workers(a.evidence) == count_workers(b.evidence)
  prove every item: Evidence {
    if item.source is not :interview(_) { a.evidence.has(item) == b.evidence.has(item) }
  } by {
    prove exhibits_in(a.evidence).has(item) == exhibits_in(b.evidence).has(item)
  }

  prove every source: Source {
    every stance: Stance {
      if source is not :interview(_) {
        source_shows(a.evidence, source, stance) == source_shows(b.evidence, source, stance)
      }
    }
  }

  if Finding.of(a, minimum) returns was
      and Finding.of(b, minimum) returns now
      and (was.workers?.groups else []) == (now.workers?.groups else []) {
    prove was.workers == now.workers
    prove was.verdict.status == now.verdict.status
    prove was.records_disagree == now.records_disagree
    prove was.verdict.is_widespread == now.verdict.is_widespread
    prove was.verdict == now.verdict
  }
}
