// An inspection as the inspector enters it, before its names are checked against each other.
import json { Json }
import time
import ./evidence { Source, Stance }
import ./remedy { Remedy }
import ./verdict { Severity, Standard }

// A minimum of 1 would protect nobody.
pub type GroupSize = Int where it >= 2

pub data Form {
  factory: Text,
  date: time.Date,
  minimum_group: GroupSize,
  standard: Standard,
  departments: List<Department>,
  questions: List<Question>,
  evidence: List<Entry>,
}

pub data Department { name: Text, interviewees: List<Text> = [] }

// A question's own standard replaces the form's.
pub data Question {
  id: Text,
  text: Text,
  severity: Severity,
  standard: Standard? = none,
  remedy: Remedy? = none,
}

// An interview may leave out its department, which is always the interviewee's own.
pub data Entry {
  question: Text,
  source: Source,
  department: Text? = none,
  shows: Stance,
  note: Text = "",
}

pub Form is Json

// Unknown fields are refused, since a misspelled one would silently change a standard.
pub fn Form.parse(source: [u8]) -> Form fails json.Error { json.decode_strict<Form>(source) }
