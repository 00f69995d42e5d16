// What a later visit has to cover before it can resolve an issue.
import ./evidence { Evidence, count_workers }
import ./following { is_met, is_needed, needs_exhibit_in, needs_voice_in, status_of }
import ./inspection { Issue }
import ./names { NameKey }
import ./verdict { Status }

pub type Need =
  | exhibit(department: Text)  // an observation or other document that shows compliance there
  | answers(workers: Int)      // at least this many workers answer
  | voice(department: Text)    // someone who works there answers

// Interviews call for a recheck only at a visit that established the issue.
//
// This must go by who was asked, and never by what they said. The factory is told whether these
// were met, so a need to return to where a worker complained would give that worker away.
//
// This takes the issue's status only to save time, since the caller has just weighed the issue.
pub fn needs_of(then: Issue, status: Status) -> List<Need> {
  proved require status == status_of(then)

  claim every need: Need { result.has(need) == is_needed(need, then) }

  exhibits = exhibits_needed(then.evidence)
  if status != :established { return exhibits }

  workers = min(then.standard.established.workers, count_workers(then.evidence).asked())
  exhibits + [Need.answers(workers)] + voices_needed(then.evidence)
}

fn exhibits_needed(then: [Evidence]) -> List<Need> {
  claim every need: Need {
    result.has(need) == (need is :exhibit(department) and needs_exhibit_in(then, department))
  }

  signs = then.filter(item => item.source is not :interview(_) and item.shows == :violation)
  department_spellings(signs).map(name => Need.exhibit(name))
}

fn voices_needed(then: [Evidence]) -> List<Need> {
  claim every need: Need {
    result.has(need) == (need is :voice(department) and needs_voice_in(then, department))
  }

  department_spellings(then.filter(item => item.source is :interview(_)))
    .map(name => Need.voice(name))
}

// A need keeps its department as the form spelled it, so that the inspector can be told.
fn department_spellings(items: [Evidence]) -> List<Text> {
  claim every name: Text {
    result.has(name) == any item in items { item.department == name }
  }

  Set.of(items.map(item => item.department[..])).map(name => Text(name))
}

// A later form may spell a department another way, so it meets a need by the name's key.
fn department_keys(items: [Evidence]) -> Set<NameKey> {
  claim every key: NameKey {
    result.has(key) == any item in items { names.key(item.department) == key }
  }

  Set.of(department_spellings(items).map(name => names.key(name)))
}

// Management's own records meet no need.
pub fn unmet(needs: [Need], now: [Evidence]) -> List<Need> {
  claim every need: Need {
    result.has(need) == (needs.has(need) and not is_met(need, now))
  }

  answers = count_workers(now).asked()
  voices = department_keys(now.filter(item => item.source is :interview(_)))
  exhibits = department_keys(
    now.filter(item => item.source is :observation | :other_document and item.shows == :compliance)
  )

  needs.filter(need => match need {
    :exhibit(department) => not exhibits.has(names.key(department))
    :answers(workers) => answers < workers
    :voice(department) => not voices.has(names.key(department))
  })
}
