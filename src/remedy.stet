// What the factory has to do about a violation, and by when.
import json { Json }
import time
import unicode

fn is_visible(c: Char) -> Bool {
  unicode.is_printable(c) and not c.is_space() and not unicode.is_default_ignorable(c)
}

pub type Action = Text where it.chars.any(is_visible), "can't be blank"
pub type Days = Int where 0 <= it <= 3650

// This is entered with a question, before anyone knows whether it will be needed.
pub data Remedy { action: Action, days: Days }

pub Remedy is Json

// A remedy with its deadline.
pub data Order { action: Text, due: time.Date }

pub fn Order.is_overdue_on(self, date: time.Date) -> Bool { date > @due }

// Returns none if it would fall due after the year 9999.
pub fn Remedy.ordered_on(self, date: time.Date) -> Order? {
  Order { action: @action, due: try date.plus_days(@days) }
}
