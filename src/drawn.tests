// The types that tests draw an inspection from, and the form that they make.
import random
import time
import ./evidence { Source, Stance }
import ./form { Department, Entry, Form, Question }
import ./verdict { EstablishedWhen, Percent, Severity, Standard, WidespreadWhen }

pub const departments: List<Text> = ["Boiler", "Cutting", "Packing", "Sewing"]
pub const staff = 10  // in each department

// A place is a position among the departments.
pub const everywhere: List<Int> = [0, 1, 2, 3]

pub type Place = Int where 0 <= it < 4
pub type Seat = Int where 0 <= it < staff
pub type Few = Int where 1 <= it <= 3
pub type Quorum = Int where 1 <= it <= 8
pub type Minimum = Int where 2 <= it <= 3
pub type Origin = worker | inspector | management | outsider

// A worker is known by a place and a seat. Other origins ignore the seat.
pub data Fact {
  origin: Origin,
  place: Place,
  seat: Seat,
  shows: Stance,
  is_respelled: Bool = false,
}

// `spread` is how many kinds of source establish a violation, or how many departments make it
// widespread.
pub data Bar { workers: Quorum, percent: Percent, spread: Few }
pub data Rules { established: Bar, widespread: Bar, seen_is_enough: Bool, admitted_is_enough: Bool }

// Generated facts alone are seldom enough for a breakdown, so a topic may add a crowd.
pub type Answers = Int where 0 <= it <= 5
pub data Crowd { reporting: Answers, denying: Answers }
pub data Topic { severity: Severity, rules: Rules?, facts: List<Fact>, crowds: [Crowd; 4]? }
pub type Topics = List<Topic> where it.size <= 3

pub fn Topic.all_facts(self) -> List<Fact> {
  var facts = copy @facts
  crowds = @crowds else return facts
  for place, crowd in crowds {
    for seat in 0..crowd.reporting + crowd.denying {
      shows: Stance = if seat < crowd.reporting { :violation } else { :compliance }
      facts.push(Fact { origin: :worker, place, seat, shows })
    }
  }

  facts
}

fn Rules.standard(self) -> Standard {
  Standard {
    established: EstablishedWhen {
      workers: @established.workers,
      percent: @established.percent,
      source_kinds: @established.spread,
      observation_suffices: @seen_is_enough,
      admission_suffices: @admitted_is_enough,
    },
    widespread: WidespreadWhen {
      workers: @widespread.workers,
      percent: @widespread.percent,
      departments: @widespread.spread,
    },
  }
}

fn Fact.entry(self, topic: Int) -> Entry {
  id = if @is_respelled { "w-{@place}{@seat}" } else { "W{@place}{@seat}" }
  source: Source = match @origin {
    :worker => :interview(id)
    :inspector => :observation
    :management => :management_record
    :outsider => :other_document
  }

  name = if @is_respelled { departments[@place].upper_ascii() } else { departments[@place] }
  Entry {
    question: if @is_respelled { "q {topic}" } else { "Q{topic}" },
    source,
    department: if @origin == :worker and @seat % 2 == 0 { none } else { some(name) },
    shows: @shows,
  }
}

pub fn form_for(topics: [Topic], rules: Rules, minimum: Minimum, seed: u64) -> Form {
  var entered = Form {
    factory: "Lotus",
    date: time.Date { year: 2027, month: 1, day: 5 },
    minimum_group: minimum,
    standard: rules.standard(),
    departments: [],
    questions: [],
    evidence: [],
  }

  for place, name in reverse departments {
    interviewees = List.filled_by(staff, seat => "W{place}{seat}")
    entered.departments.push(Department { name, interviewees })
  }

  for at, topic in topics {
    standard = topic.rules.map(own => own.standard())
    entered.questions.push(Question {
      id: "Q{at}",
      text: "Safe?",
      severity: topic.severity,
      standard,
    })

    entered.evidence += topic.all_facts().map(fact => fact.entry(at))
  }

  var rng = random.new(seed)
  rng.shuffle(edit entered.evidence)
  entered
}

pub data Worker { place: Place, seat: Seat }

// Gives each of two workers all that the other said, which may be nothing.
pub fn Topic.swapping(self, a: Worker, b: Worker) -> Topic {
  facts = @all_facts().map(fact => {
    speaker = Worker { place: fact.place, seat: fact.seat }
    if fact.origin != :worker or (speaker != a and speaker != b) { return fact }

    other = if speaker == a { b } else { a }
    Fact { ..fact, place: other.place, seat: other.seat }
  })

  Topic { ..self, facts, crowds: none }
}
