// Proofs that compare the verdicts on two lists of evidence.
import ./counting { more_names_count_more, one_name_counts_once, same_names_same_count }
import ./evidence { Evidence, Tally, deniers, places, speakers }
import ./verdict { Severity, Standard, weigh }

// An item bears on a verdict unless it's a document or an observation of compliance.
spec fn has_weight(item: Evidence) -> Bool {
  item.source is :interview(_) or item.shows == :violation
}

// True if all that has weight in `part` is also said in `whole`, in any words and any order.
spec fn is_covered(part: [Evidence], whole: [Evidence]) -> Bool {
  every item in part {
    if has_weight(item) {
      any other in whole {
        other.source == item.source
          and other.department == item.department
          and other.shows == item.shows
      }
    }
  }
}

// Repeating, rewording or reordering evidence changes no count and no verdict. Nor does adding any
// number of records that show compliance.
pub proof fn repeats_and_clean_records_change_nothing(
  a: [Evidence],
  b: [Evidence],
  standard: Standard,
  severity: Severity,
) {
  require is_covered(a, b), is_covered(b, a)

  claim Tally.of(a) == Tally.of(b)
  claim weigh(a, standard, severity) == weigh(b, standard, severity)

  same_names_same_count(speakers(a, :violation), speakers(b, :violation))
  same_names_same_count(deniers(a), deniers(b))
  same_names_same_count(places(a), places(b))
}

// One worker's word can't establish a violation when the standard asks for more than one voice.
pub proof fn one_voice_is_not_agreement(
  items: [Evidence],
  worker: Text,
  standard: Standard,
  severity: Severity,
) {
  require standard.established.workers > 1, standard.established.source_kinds > 1
  require every item in items {
    item.shows == :compliance or item.source == :interview(worker)
  }

  claim weigh(items, standard, severity).status != :established

  one_name_counts_once(speakers(items, :violation), worker)
}

// Nor can one worker make it widespread, when the standard asks for more than one of each.
pub proof fn one_voice_is_not_widespread(
  items: [Evidence],
  worker: Text,
  department: Text,
  standard: Standard,
  severity: Severity,
) {
  require standard.widespread.workers > 1, standard.widespread.departments > 1
  require every item in items {
    item.shows == :compliance
      or (item.source == :interview(worker) and item.department == department)
  }

  claim weigh(items, standard, severity).scope != :widespread

  one_name_counts_once(speakers(items, :violation), worker)
  one_name_counts_once(places(items), department)
}

// Coming forward never helps the factory: more evidence of a violation can't lower a status, narrow
// a scope or soften a rating.
pub proof fn more_signs_never_soften(
  before: [Evidence],
  after: [Evidence],
  standard: Standard,
  severity: Severity,
) {
  require every item in before { after.has(item) }
  require every item in after { before.has(item) or item.shows == :violation }

  spec was = weigh(before, standard, severity)
  spec now = weigh(after, standard, severity)
  claim Int(now.status) >= Int(was.status) and Int(now.rating) >= Int(was.rating)
  claim if was.scope == :widespread { now.scope == :widespread }

  more_names_count_more(speakers(before, :violation), speakers(after, :violation))
  more_names_count_more(deniers(after), deniers(before))
  more_names_count_more(places(before), places(after))
}
