// What the factory has to do about a violation, and by when.
import json { Json }
import time
import unicode
import ./counting { without_repeats }
import ./following { are_merged_from, printed_actions }
import ./phrases { one_line }

fn is_visible(c: Char) -> Bool {
  unicode.is_printable(c) and not c.is_space() and not unicode.is_default_ignorable(c)
}

pub type Action = Text where it.chars.any(is_visible), "can't be blank"
pub type Days = Int where 0 <= it <= 3650

// This is entered with a question, before anyone knows whether it will be needed.
pub data Remedy { action: Action, days: Days }

pub Remedy is Json

// A remedy with its deadline.
pub data Order { action: Text, due: time.Date }

pub fn Order.is_overdue_on(self, date: time.Date) -> Bool { date > @due }

// Returns none if it would fall due after the year 9999.
pub fn Remedy.ordered_on(self, date: time.Date) -> Order? {
  Order { action: @action, due: try date.plus_days(@days) }
}

// Actions that print the same become one, which keeps its first place and its earliest date. So a
// later visit can bring a deadline forward, but can't put it off.
pub fn merge_orders(given: [Order]) -> List<Order> {
  claim are_merged_from(result, given)

  var merged = Map<Text, Order>()
  for at, order in given {
    invariant merged.keys() == without_repeats(printed_actions(given[..at]))
    invariant every action, kept in merged {
      action == one_line(kept.action)
        and given[..at].first_where(done => one_line(done.action) == action)?.action == kept.action
        and any done in given[..at] { one_line(done.action) == action and done.due == kept.due }
    }

    invariant every done in given[..at] {
      merged.get(one_line(done.action)) is some(kept) and kept.due <= done.due
    }

    prove printed_actions(given[..at + 1])[..at] == printed_actions(given[..at])
    edit first = merged.get_or_insert(one_line(order.action), order)
    if order.due < first.due { first.due = order.due }
  }

  prove printed_actions(merged.values()) == merged.keys()
  merged.values()
}
