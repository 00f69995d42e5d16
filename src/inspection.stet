// A checked inspection, with its evidence sorted into issues.
import time
import ./evidence { Evidence }
import ./following { status_of }
import ./form { Department, Entry, Form, GroupSize, Question }
import ./names { Likeness, NameKey }
import ./reading {
  are_issues_of, are_readings_of, belongs_to, can_fall_due, has_good_roster, has_no_look_alikes,
  is_good_list, is_valid, entries_on, is_about, is_reading_of, is_unambiguous, same_name,
}
import ./remedy { Order }
import ./verdict { Severity, Standard, Verdict, weigh }

pub data Issue {
  id: Text,
  question: Text,
  severity: Severity,
  standard: Standard,
  evidence: List<Evidence>,
  order: Order? = none,  // what this visit orders, if it establishes the issue
}

pub fn Issue.verdict(self) -> Verdict {
  // The claims on `weigh` reach the reports only if it's given all of the issue, unaltered.
  claim result == weigh(@evidence, @standard, @severity)
  claim result.status == status_of(self)

  weigh(@evidence, @standard, @severity)
}

// The evidence spells each worker and department as the form's list of departments does.
pub type Inspection {
  pub readonly factory: Text,
  pub readonly date: time.Date,
  pub readonly minimum_group: GroupSize,
  pub readonly interviewees: List<Text>,
  pub readonly issues: List<Issue>,
}

pub type NameKind = factory | question | department | interviewee

// `entry` is a position in the form's evidence, from 0.
pub type Problem =
  | blank_name(NameKind)
  | listed_twice(kind: NameKind, name: Text)
  | spelled_twice(first: Text, second: Text)  // two spellings that may be one interviewee
  | not_listed(entry: Int, kind: NameKind, name: Text)
  | no_department(entry: Int)
  | wrong_department(entry: Int, worker: Text, listed: Text)
  | due_too_late(question: Text)
  | other_factory(name: Text, expected: Text)  // These last two are clashes with another form.
  | same_date(time.Date)

pub Problem is Shown {
  fn text(self) -> Text {
    match self {
      :blank_name(kind) => "each {kind} needs a name with a letter or a digit"
      :listed_twice(kind, name) => "{kind} '{name}' is listed twice"
      :spelled_twice(first, second) => "interviewee '{second}' is listed twice, also as '{first}': "
        + "if they are two people, add a number to one"
      :not_listed(entry, kind, name) => "evidence[{entry}]: {kind} '{name}' isn't listed"
      :no_department(entry) => "evidence[{entry}]: a document or an observation needs a department"
      :wrong_department(entry, worker, listed) =>
        "evidence[{entry}]: interviewee '{worker}' is listed under '{listed}'"
      :due_too_late(question) => "the remedy for '{question}' would fall due after the year 9999"
      :other_factory(name, expected) => "the factory is '{name}', but another form has '{expected}'"
      :same_date(date) => "another form is dated {date} too"
    }
  }
}

// Finds what the form lists, by any spelling of its name.
type Directory<T: Owned> { kind: NameKind, items: Map<NameKey, T> = Map() }

fn Directory.add(edit self, name: Str, take item: T) {
  key = names.key(name)
  if names.is_blank(key) { fail Problem.blank_name(@kind) }
  if @items.has(key) { fail Problem.listed_twice(@kind, name) }
  @items[key] = item
}

// An unlisted name is refused, because a mistyped identifier would count as a second worker.
fn Directory.find(self, name: Str, entry: Int) -> edit T fails Problem {
  @items.get(names.key(name)) else fail Problem.not_listed(entry, @kind, name)
}

// Look-alikes are refused and not merged, since they may be two people.
fn add_spelling(edit spellings: Map<Likeness, Text>, id: Text) {
  first = spellings.get_or_insert(names.likeness(id), id)
  if first != id { fail Problem.spelled_twice(first, id) }
}

data Worker { id: Text, department: Text }
data Roster { departments: Directory<Text>, workers: Directory<Worker> }

spec fn has_only_names_of(found: Map<NameKey, Text>, listed: [Department]) -> Bool {
  every key, name in found {
    key == names.key(name) and any department in listed { department.name == name }
  }
}

spec fn Worker.is_listed_in(self, listed: [Department]) -> Bool {
  any department in listed {
    department.name == @department and department.interviewees.has(@id)
  }
}

spec fn has_only_workers_of(found: Map<NameKey, Worker>, listed: [Department]) -> Bool {
  every key, worker in found { key == names.key(worker.id) and worker.is_listed_in(listed) }
}

spec fn has_workers(found: Map<NameKey, Worker>, ids: [Text], department: Text) -> Bool {
  every id in ids { found.get(names.key(id)) == Worker { id, department } }
}

spec fn has_spellings(found: Map<Likeness, Text>, ids: [Text]) -> Bool {
  every id in ids { found.get(names.likeness(id)) == id }
}

spec fn is_interviewee(id: Text, listed: [Department]) -> Bool {
  any department in listed { department.interviewees.has(id) }
}

spec fn Roster.lists(self, listed: [Department]) -> Bool {
  has_only_names_of(@departments.items, listed)
    and has_only_workers_of(@workers.items, listed)
    and every department in listed {
      @departments.items.get(names.key(department.name)) == department.name
        and has_workers(@workers.items, department.interviewees, department.name)
    }
}

fn Roster.of(entered: Form) -> Roster {
  claim succeeds
    == (has_good_roster(entered.departments) and has_no_look_alikes(entered.departments))
  claim if succeeds { result.lists(entered.departments) }

  var departments = Directory<Text> { kind: :department }
  var workers = Directory<Worker> { kind: :interviewee }
  var spellings = Map<Likeness, Text>()
  for at, department in entered.departments {
    invariant has_good_roster(entered.departments[..at])
    invariant has_only_names_of(departments.items, entered.departments[..at])
    invariant has_only_workers_of(workers.items, entered.departments[..at])
    invariant every done in entered.departments[..at] {
      departments.items.get(names.key(done.name)) == done.name
    }

    invariant every done in entered.departments[..at] {
      has_workers(workers.items, done.interviewees, done.name)
    }

    invariant every done in entered.departments[..at] {
      has_spellings(spellings, done.interviewees)
    }

    invariant every likeness, id in spellings {
      likeness == names.likeness(id) and is_interviewee(id, entered.departments)
    }

    departments.add(department.name, department.name)
    for n, id in department.interviewees {
      invariant is_good_list(department.interviewees[..n])
      invariant every done in entered.departments[..at] {
        every a in done.interviewees {
          every b in department.interviewees[..n] { not same_name(a, b) }
        }
      }

      invariant every key, worker in workers.items { key == names.key(worker.id) }
      invariant every _, worker in workers.items {
        worker.is_listed_in(entered.departments[..at])
          or (worker.department == department.name and department.interviewees[..n].has(worker.id))
      }

      invariant every done in entered.departments[..at] {
        has_workers(workers.items, done.interviewees, done.name)
      }

      invariant has_workers(workers.items, department.interviewees[..n], department.name)
      invariant every done in entered.departments[..at] {
        has_spellings(spellings, done.interviewees)
      }

      invariant has_spellings(spellings, department.interviewees[..n])
      invariant every likeness, first in spellings {
        likeness == names.likeness(first) and is_interviewee(first, entered.departments)
      }

      add_spelling(edit spellings, id)
      workers.add(id, Worker { id, department: department.name })
    }
  }

  Roster { departments, workers }
}

fn Roster.resolve(self, entry: Entry, at: Int) -> Evidence {
  claim every listed: List<Department> {
    if succeeds and @lists(listed) { is_reading_of(result, entry, listed) }
  }

  claim every listed: List<Department> {
    if fails and @lists(listed) {
      every department in listed { not belongs_to(entry, department) }
    }
  }

  Entry { source, shows, note, .. } = entry
  :interview(id) = source else {
    name = entry.department else fail Problem.no_department(at)
    return Evidence { source, department: @departments.find(name, at), shows, note }
  }

  worker = @workers.find(id, at)
  if entry.department is some(name) and @departments.find(name, at) != worker.department {
    fail Problem.wrong_department(at, worker.id, worker.department)
  }

  Evidence { source: :interview(worker.id), department: worker.department, shows, note }
}

fn order_for(question: Question, date: time.Date) -> Order? {
  entered = try question.remedy
  entered.ordered_on(date) else fail Problem.due_too_late(question.id)
}

pub fn Inspection.of(entered: Form) -> Inspection fails Problem {
  claim succeeds == is_valid(entered)
  claim if succeeds { are_issues_of(result.issues, entered) }
  claim if succeeds { is_unambiguous(entered.departments) }
  claim if succeeds {
    every id: Text {
      result.interviewees.has(id)
        == any department in entered.departments { department.interviewees.has(id) }
    }
  }

  claim if succeeds {
    result.factory == entered.factory
      and result.date == entered.date
      and result.minimum_group == entered.minimum_group
  }

  if names.is_blank(names.key(entered.factory)) { fail Problem.blank_name(:factory) }

  roster = Roster.of(entered)
  var issues = Directory<Issue> { kind: :question }
  for at, question in entered.questions {
    invariant issues.items.size == at
    invariant is_good_list(entered.questions[..at].map(done => done.id))
    invariant can_fall_due(entered.questions[..at], entered.date)
    invariant every n, filed in issues.items.entry_list() {
      filed.key == names.key(filed.value.id)
        and is_about(filed.value, entered.questions[n], entered)
        and filed.value.evidence.is_empty()
    }

    issues.add(question.id, Issue {
      id: question.id,
      question: question.text,
      severity: question.severity,
      standard: question.standard else entered.standard,
      evidence: [],
      order: order_for(question, entered.date),
    })
  }

  for at, entry in entered.evidence {
    invariant issues.items.size == entered.questions.size
    invariant every done in entered.evidence[..at] {
      (any question in entered.questions { same_name(done.question, question.id) })
        and any department in entered.departments { belongs_to(done, department) }
    }

    invariant every n, filed in issues.items.entry_list() {
      filed.key == names.key(filed.value.id)
        and is_about(filed.value, entered.questions[n], entered)
    }

    invariant every _, issue in issues.items {
      are_readings_of(
        issue.evidence,
        entries_on(entered.evidence[..at], issue.id),
        entered.departments,
      )
    }

    issues.find(entry.question, at).evidence.push(roster.resolve(entry, at))
  }

  Inspection {
    factory: entered.factory,
    date: entered.date,
    minimum_group: entered.minimum_group,
    interviewees: roster.workers.items.map((_, worker) => worker.id),
    issues: issues.items.values(),
  }
}
