// What it means to follow an issue across visits. Only claims and proofs use this, and it shares
// nothing with the code that follows one, apart from how a visit is weighed and names are matched.
import ./counting { count_different }
import ./disclosure { evidence_in }
import ./evidence { Evidence, deniers, speakers }
import ./inspection { Issue }
import ./progress { Sighting }
import ./reading { same_name }
import ./recheck { Need }
import ./remedy { Order }
import ./verdict { Status }

pub spec fn answering(items: [Evidence]) -> Int {
  count_different(speakers(items, :violation)) + count_different(deniers(items))
}

// True if a visit that established the issue calls for this.
pub spec fn is_needed(need: Need, then: Issue, minimum: Int) -> Bool {
  match need {
    :exhibit(department) => any item in then.evidence {
      item.department == department
        and item.source is not :interview(_)
        and item.shows == :violation
    }
    :answers(workers) => workers == min(then.standard.established.workers, answering(then.evidence))
    :voice(department) => answering(evidence_in(then.evidence, department)) >= minimum
  }
}

pub spec fn is_met(need: Need, now: [Evidence]) -> Bool {
  match need {
    :exhibit(department) => any item in now {
      same_name(item.department, department)
        and item.source is :observation | :other_document
        and item.shows == :compliance
    }
    :answers(workers) => answering(now) >= workers
    :voice(department) => any item in now {
      same_name(item.department, department) and item.source is :interview(_)
    }
  }
}

pub spec fn is_needed_by_any(need: Need, open: [Sighting]) -> Bool {
  any then in open { is_needed(need, then.issue, then.minimum) }
}

pub spec fn resolves(now: Issue, open: [Sighting]) -> Bool {
  now.verdict().status == :unsupported and every need: Need {
    if is_needed_by_any(need, open) { is_met(need, now.evidence) }
  }
}

pub spec fn establishes(seen: Sighting) -> Bool { seen.issue.verdict().status == :established }

// The visits that have established the issue since it opened, or none if it isn't open.
pub spec fn open_after(trail: [Sighting]) -> [Sighting] {
  claim every seen in result { trail.has(seen) and establishes(seen) }

  last = trail.last() else return []
  before = open_after(trail[..trail.size - 1])
  if establishes(last) {
    before + [last]
  } else if resolves(last.issue, before) {
    []
  } else {
    before
  }
}

pub proof fn one_more_visit(trail: [Sighting], at: Int) {
  require 0 <= at < trail.size

  spec before = open_after(trail[..at])
  claim open_after(trail[..at + 1])
    == if establishes(trail[at]) {
      before + [trail[at]]
    } else if resolves(trail[at].issue, before) {
      []
    } else {
      before
    }
}

// True if `order` is that of the first of these visits that has one, or else is `otherwise`.
pub spec fn is_first_order(order: Order?, open: [Sighting], otherwise: Order?) -> Bool {
  match open.find_where(seen => seen.issue.order is not none) {
    some(at) => order == open[at].issue.order
    none => order == otherwise
  }
}
