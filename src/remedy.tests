import json

fn read_remedy(action: Str, days: Int) -> Remedy {
  json.decode_strict<Remedy>("\{\"action\": {json.quote(action)}, \"days\": {days}}")
}

test "a remedy allows 0 to 3650 days" {
  days = each(0, 1, 3650)
  expect read_remedy("Unlock it.", days).days == days
  expect read_remedy("Unlock it.", each(-1, 3651)) fails json.Error { path: "days", .. }
}

test "an action has to have something that can be seen" {
  blank = each("", " ", "\t\n", "\u{a0}\u{3000}", "\u{200b}", "\u{1b}")
  expect read_remedy(blank, 1) fails json.Error { path: "action", .. }
  expect read_remedy("{blank}ដោះសោ", 1).action == "{blank}ដោះសោ"
}

fn due_after(date: Str, days: Days) -> Text? {
  visited = time.Date.parse(date) else panic("the test's date is valid")
  Remedy { action: "Unlock it.", days }.ordered_on(visited).map(order => "{order.due}")
}

test due_after {
  "2027-01-05", 0    => "2027-01-05"
  "2027-01-05", 30   => "2027-02-04"
  "2028-02-28", 1    => "2028-02-29"
  "2027-01-05", 3650 => "2037-01-02"
  "9999-12-30", 1    => "9999-12-31"
  "9999-12-30", 2    => none
}
