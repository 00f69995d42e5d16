// What a later visit has to cover before it can resolve an issue.
import ./evidence { Evidence, by_department, count_workers }
import ./following { is_met, is_needed }
import ./inspection { Issue }
import ./names { NameKey }

pub type Need =
  | exhibit(department: Text)  // an observation or other document that shows compliance there
  | answers(workers: Int)      // at least this many workers answer
  | voice(department: Text)    // someone who works there answers

// Interviews call for a recheck only at a visit that established the issue.
//
// This must go by who was asked, and never by what they said. The factory is told whether these
// were met, so a need to return to where a worker complained would give that worker away.
pub fn needs_of(then: Issue) -> List<Need> {
  claim every need: Need { result.has(need) == is_needed(need, then) }

  is_established = then.is_established()
  workers = min(then.standard.established.workers, count_workers(then.evidence).asked())
  var needs: List<Need> = if is_established { [:answers(workers)] } else { [] }
  departments = by_department(then.evidence)
  for department, there in departments {
    invariant every need in needs { is_needed(need, then) }
    invariant if is_established { needs.has(:answers(workers)) }
    invariant every done, _ in departments {
      _rest.has(done) or every need in [Need.exhibit(done), :voice(done)] {
        if is_needed(need, then) { needs.has(need) }
      }
    }

    if there.any(item => item.source is not :interview(_) and item.shows == :violation) {
      needs.push(:exhibit(department))
    }

    if is_established and there.any(item => item.source is :interview(_)) {
      needs.push(:voice(department))
    }
  }

  needs
}

fn departments_of(items: [Evidence]) -> Set<NameKey> {
  claim every key: NameKey {
    result.has(key) == any item in items { names.key(item.department) == key }
  }

  Set.of(Set.of(items.map(item => item.department[..])).map(name => names.key(name)))
}

// Management's own records meet no need.
pub fn unmet(needs: [Need], now: [Evidence]) -> List<Need> {
  claim every need: Need {
    result.has(need) == (needs.has(need) and not is_met(need, now))
  }

  answered = count_workers(now).asked()
  heard = departments_of(now.filter(item => item.source is :interview(_)))
  cleared = departments_of(
    now.filter(item => item.source is :observation | :other_document and item.shows == :compliance)
  )

  needs.filter(need => match need {
    :exhibit(department) => not cleared.has(names.key(department))
    :answers(workers) => answered < workers
    :voice(department) => not heard.has(names.key(department))
  })
}
