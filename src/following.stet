// What it means to follow an issue across visits. Only claims and proofs use this, and it shares
// nothing with the code that follows one, apart from how a visit is weighed and names are matched.
import ./counting { count_different }
import ./disclosure { evidence_in }
import ./evidence { Evidence, deniers, speakers }
import ./inspection { Issue }
import ./reading { same_name }
import ./recheck { Need }

pub spec fn answering(items: [Evidence]) -> Int {
  count_different(speakers(items, :violation)) + count_different(deniers(items))
}

// True if a visit that established the issue calls for this.
pub spec fn is_needed(need: Need, then: Issue, minimum: Int) -> Bool {
  match need {
    :exhibit(department) => any item in then.evidence {
      item.department == department
        and item.source is not :interview(_)
        and item.shows == :violation
    }
    :answers(workers) => workers == min(then.standard.established.workers, answering(then.evidence))
    :voice(department) => answering(evidence_in(then.evidence, department)) >= minimum
  }
}

pub spec fn is_met(need: Need, now: [Evidence]) -> Bool {
  match need {
    :exhibit(department) => any item in now {
      same_name(item.department, department)
        and item.source is :observation | :other_document
        and item.shows == :compliance
    }
    :answers(workers) => answering(now) >= workers
    :voice(department) => any item in now {
      same_name(item.department, department) and item.source is :interview(_)
    }
  }
}
