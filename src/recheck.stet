// What a later visit has to cover before it can resolve an issue.
import ./evidence { Evidence, by_department, count_workers }
import ./form { GroupSize }
import ./inspection { Issue }
import ./names { NameKey }

pub type Need =
  | exhibit(department: Text)  // an observation or other document that shows compliance there
  | answers(workers: Int)      // at least this many workers answer
  | voice(department: Text)    // someone who works there answers

// This must go by who was asked, and never by what they said. The factory is told whether these
// were met, so a need to return to where a worker complained would give that worker away.
pub fn needs_of(then: Issue, minimum: GroupSize) -> List<Need> {
  answered = count_workers(then.evidence).asked()
  var needs: List<Need> = [:answers(min(then.standard.established.workers, answered))]
  for department, there in by_department(then.evidence) {
    if there.any(item => item.source is not :interview(_) and item.shows == :violation) {
      needs.push(:exhibit(department))
    }

    if count_workers(there).asked() >= minimum { needs.push(:voice(department)) }
  }

  needs
}

fn departments_of(items: [Evidence]) -> Set<NameKey> {
  Set.of(Set.of(items.map(item => item.department[..])).map(name => names.key(name)))
}

// Management's own records meet no need.
pub fn unmet(needs: [Need], now: [Evidence]) -> List<Need> {
  answered = count_workers(now).asked()
  heard = departments_of(now.filter(item => item.source is :interview(_)))
  cleared = departments_of(
    now.filter(item => item.source is :observation | :other_document and item.shows == :compliance)
  )

  needs.filter(need => match need {
    :exhibit(department) => not cleared.has(names.key(department))
    :answers(workers) => answered < workers
    :voice(department) => not heard.has(names.key(department))
  })
}
