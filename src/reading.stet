// What it means to read a form faithfully. Only claims and proofs use this, and it shares nothing
// with the code that reads one, apart from how names are matched.
import time
import ./evidence { Evidence }
import ./form { Department, Entry, Form, Question }
import ./inspection { Issue }
import ./names

pub spec fn same_name(a: Text, b: Text) -> Bool { names.key(a) == names.key(b) }

// True if the entry belongs to this department, by its own word and by its interviewee's listing.
pub spec fn belongs_to(entry: Entry, department: Department) -> Bool {
  match entry.source {
    :interview(id) => (any listed in department.interviewees { same_name(id, listed) })
      and if entry.department is some(name) { same_name(name, department.name) }
    else => entry.department is some(name) and same_name(name, department.name)
  }
}

// True if the item says what the entry does, with its names spelled as they are listed.
pub spec fn is_reading_of(item: Evidence, entry: Entry, departments: [Department]) -> Bool {
  item.shows == entry.shows and item.note == entry.note and any department in departments {
    item.department == department.name and belongs_to(entry, department) and match entry.source {
      :interview(id) => item.source is :interview(listed)
        and same_name(id, listed)
        and department.interviewees.has(listed)
      else => item.source == entry.source
    }
  }
}

pub spec fn entries_on(entries: [Entry], question: Text) -> [Entry] {
  entries.filter(entry => same_name(entry.question, question))
}

pub spec fn are_readings_of(
  items: [Evidence],
  entries: [Entry],
  departments: [Department],
) -> Bool {
  items.size == entries.size
    and every at, item in items { is_reading_of(item, entries[at], departments) }
}

pub spec fn is_about(issue: Issue, question: Question, entered: Form) -> Bool {
  issue.id == question.id
    and issue.question == question.text
    and issue.severity == question.severity
    and issue.standard == (question.standard else entered.standard)
    and match question.remedy {
      some(remedy) => issue.order is some(order)
        and order.action == remedy.action
        and order.due.day_number() == entered.date.day_number() + remedy.days
      none => issue.order is none
    }
}

// Each question has one issue, which holds every entry on that question and no other.
pub spec fn are_issues_of(issues: [Issue], entered: Form) -> Bool {
  issues.size == entered.questions.size and every at, issue in issues {
    is_about(issue, entered.questions[at], entered)
      and are_readings_of(
        issue.evidence,
        entries_on(entered.evidence, issue.id),
        entered.departments,
      )
  }
}

// A worker has one spelling and one department, however they are looked up.
pub spec fn is_unambiguous(departments: [Department]) -> Bool {
  every a in departments {
    every b in departments {
      (if same_name(a.name, b.name) { a.name == b.name }) and every x in a.interviewees {
        every y in b.interviewees {
          if same_name(x, y) { x == y and a.name == b.name }
        }
      }
    }
  }
}

// True if nothing in the list is blank, or another spelling of something before it.
pub spec fn is_good_list(listed: [Text]) -> Bool {
  every at, name in listed {
    not names.is_blank(names.key(name))
      and every earlier in listed[..at] { not same_name(earlier, name) }
  }
}

// An interviewee is listed once in the whole form, and not just once in each department.
pub spec fn has_good_roster(departments: [Department]) -> Bool {
  is_good_list(departments.map(department => department.name))
    and every at, department in departments {
      is_good_list(department.interviewees) and every earlier in departments[..at] {
        every a in earlier.interviewees {
          every b in department.interviewees { not same_name(a, b) }
        }
      }
    }
}

// No two interviewees are spelled so much alike that they may be one person.
pub spec fn has_no_look_alikes(departments: [Department]) -> Bool {
  every a in departments {
    every b in departments {
      every x in a.interviewees {
        every y in b.interviewees {
          if names.likeness(x) == names.likeness(y) { x == y }
        }
      }
    }
  }
}

const last_day = time.Date { year: 9999, month: 12, day: 31 }.day_number()

pub spec fn can_fall_due(questions: [Question], date: time.Date) -> Bool {
  every question in questions {
    if question.remedy is some(remedy) { date.day_number() + remedy.days <= last_day }
  }
}

// A form is valid if it names its factory, it lists each name once, every entry goes with names
// that it lists, and each remedy has a date to fall due on.
pub spec fn is_valid(entered: Form) -> Bool {
  not names.is_blank(names.key(entered.factory))
    and has_good_roster(entered.departments)
    and has_no_look_alikes(entered.departments)
    and is_good_list(entered.questions.map(question => question.id))
    and can_fall_due(entered.questions, entered.date)
    and every entry in entered.evidence {
      (any question in entered.questions { same_name(entry.question, question.id) })
        and any department in entered.departments { belongs_to(entry, department) }
    }
}
