// What a later visit has to cover before it can resolve an issue.
import ./evidence { Evidence, count_workers }
import ./following { is_met, is_needed, status_of, was_asked_in, was_seen_in }
import ./inspection { Issue }
import ./names { NameKey }
import ./verdict { Status }

pub type Need =
  | exhibit(department: Text)  // an observation or other document that shows compliance there
  | answers(workers: Int)      // at least this many workers answer
  | voice(department: Text)    // someone who works there answers

// Interviews call for a recheck only at a visit that established the issue.
//
// This must go by who was asked, and never by what they said. The factory is told whether these
// were met, so a need to return to where a worker complained would give that worker away.
pub fn needs_of(then: Issue, status: Status) -> List<Need> {
  claim if status == status_of(then) {
    every need: Need { result.has(need) == is_needed(need, then) }
  }

  looks = looks_needed(then.evidence)
  if status != :established { return looks }

  workers = min(then.standard.established.workers, count_workers(then.evidence).asked())
  looks + [Need.answers(workers)] + voices_needed(then.evidence)
}

fn looks_needed(then: [Evidence]) -> List<Need> {
  claim every need: Need {
    result.has(need) == (need is :exhibit(department) and was_seen_in(then, department))
  }

  seen = then.filter(item => item.source is not :interview(_) and item.shows == :violation)
  department_names(seen).map(name => Need.exhibit(name))
}

fn voices_needed(then: [Evidence]) -> List<Need> {
  claim every need: Need {
    result.has(need) == (need is :voice(department) and was_asked_in(then, department))
  }

  department_names(then.filter(item => item.source is :interview(_))).map(name => Need.voice(name))
}

fn department_names(items: [Evidence]) -> List<Text> {
  claim every name: Text {
    result.has(name) == any item in items { item.department == name }
  }

  Set.of(items.map(item => item.department[..])).map(name => Text(name))
}

fn departments_of(items: [Evidence]) -> Set<NameKey> {
  claim every key: NameKey {
    result.has(key) == any item in items { names.key(item.department) == key }
  }

  Set.of(department_names(items).map(name => names.key(name)))
}

// Management's own records meet no need.
pub fn unmet(needs: [Need], now: [Evidence]) -> List<Need> {
  claim every need: Need {
    result.has(need) == (needs.has(need) and not is_met(need, now))
  }

  answered = count_workers(now).asked()
  heard = departments_of(now.filter(item => item.source is :interview(_)))
  cleared = departments_of(
    now.filter(item => item.source is :observation | :other_document and item.shows == :compliance)
  )

  needs.filter(need => match need {
    :exhibit(department) => not cleared.has(names.key(department))
    :answers(workers) => answered < workers
    :voice(department) => not heard.has(names.key(department))
  })
}
