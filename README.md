# Factory Inspection Findings

Weighs documents, observations and worker interviews into labor inspection findings. It writes a
full report for inspectors, and a protected one for the factory's management.

    stet build
    tmp/main inspector examples/lotus.json
    tmp/main factory examples/lotus.json
    tmp/main factory examples/lotus.json examples/lotus-february.json

Give a form for each visit, in any order, or `-` to read standard input. The report is on the latest
visit. The exit code is 1 if a form or the report is refused, 2 for a wrong command line or an
unreadable file, and 3 if output was lost.

This is part of the factory's version. The boiler room had one interviewee, so it is pooled with
Cutting:

    [overtime] Is overtime voluntary?
      Finding: established, widespread
      Rating: high
      Factory records that show compliance do not overturn this.
      Workers reporting a violation: 9 of 15
        Sewing: 5 of 8
        All other departments: 4 of 7

## Entering an inspection
Start from [examples/lotus.json](examples/lotus.json). Text may be in Khmer or English.

| Field | Holds |
|-|-|
| `factory`, `date` | The factory's name, which needs a letter or a digit, and a date such as `2027-01-05` |
| `minimum_group` | The smallest group of workers that the factory may see counted, 2 or more |
| `standard` | How much agreement is needed (see below) |
| `departments` | Each one's `name`, and the identifiers of its `interviewees` |
| `questions` | Each one's `id`, `text` and `severity`, an optional `remedy`, and its own `standard` if it differs |
| `evidence` | Each item's `question`, `source`, `department`, what it `shows` (`violation` or `compliance`), and an optional `note` |

A source is `{"interview": "W01"}`, `"observation"`, `"management_record"` or `"other_document"`.
An interview needs no department. A remedy is `{"action": "Unlock the east door.", "days": 1}`, with
an action that isn't blank, and 0 to 3650 days.

A form is refused if two listed interviewees, in any departments, differ only in the spaces or
punctuation between letters, or in the accents on Latin letters, such as `Sok Dara` and `SokDara`.
If they really are two people, add a number to one. `L1-12` and `L11-2` are different workers, and
so are Khmer names that differ by a vowel sign.

## How it is weighed
Workers *agree* when at least `workers` different people report the violation, and they are at
least `percent` of those who answered that question.

- **Established:** under `standard.established`, workers agree, or `source_kinds` of the three kinds
  (interviews, observations, documents) show the violation. Set `observation_suffices` to let an
  observation do it alone, or `admission_suffices` to let management's own records.
- **Suspected:** something shows a violation, but falls short of that.
- **Unsupported:** nothing shows a violation.
- **Widespread:** under `standard.widespread`, workers agree, or the violation shows in at least
  `departments` departments. Otherwise it is **isolated**.

| Severity of an established issue | Rating if isolated | Rating if widespread |
|-|-|-|
| `minor` | low | medium |
| `serious` | medium | high |
| `zero_tolerance` | critical | critical |

A suspected issue is rated "follow up", and an unsupported one "no finding". The overall rating is
the worst of them all.

A question with no evidence is unsupported, and both reports end it with `No evidence was entered.`
If the latest form has any, both summaries have a line such as `Not examined: 1 of 4`, out of that
form's questions.

## Following a violation
Forms have to name one factory, and no two may share a date. A refusal of one of them names its
file. Factories, question ids and departments match across visits as names do within a form. Workers
aren't matched across visits.

Each visit is weighed by itself. An issue opens at a visit that establishes it, and stays open until
one resolves it. A visit resolves it if it's unsupported there, and all these hold:

- Every department where an observation or any document has shown the violation since it opened,
  even at a visit where it was only suspected, has an observation or other document showing
  compliance now. Management's records won't do.
- For each visit that established it since it opened, at least as many workers answer it now as that
  visit's `established.workers`, or as answered then, if fewer.
- Someone answers it now from every department where anyone answered at one of those visits, however
  few they were and whatever they said. They needn't be the same workers.

Interviews at a visit where it was only suspected add nothing to recheck.

If one of those departments has closed or been renamed, the later form has to list its old name, and
have evidence from it. Otherwise the issue can't be resolved.

Both reports then have these lines after the issue's rating:

    Progress: not rechecked, open since 2027-01-05
    Carried rating: critical
    Action: Unlock the east door.
    Due: 2027-01-06, overdue

| `Progress:`, which needs several forms | The issue |
|-|-|
| `new` | opened at the latest visit, for the first time |
| `recurred` | opened at the latest visit, having been resolved before |
| `continuing, open since DATE` | was already open, and is established |
| `signs remain, open since DATE` | is open, and suspected |
| `not rechecked, open since DATE` | is any other open one. The inspector also gets a `Missing:` line, which says what was lacking and where |
| `resolved` | was resolved at the latest visit |

- An open issue carries the worst rating that the same reader was given at the visits that have
  established it since it opened, even if its severity was lowered later. That counts toward the
  overall rating. If it's established now, the line appears only if an earlier rating was worse. An
  issue that recurs carries nothing from before it was resolved.
- An open issue has an `Action:` and a `Due:` line, even with one form, for each different action
  from the visits that have established it since it opened, in the order first given. Actions that
  print the same appear once, with the earliest of their dates. A date is overdue if the latest
  visit is after it.
- All of an issue's actions stay until it's resolved, even one that the factory has carried out.
- Open issues that the latest form doesn't list come last, in the order that they opened, with their
  last id and wording and only these lines. `Issues:` doesn't count them.
- With several forms, the summary ends with a line such as `Open issues: 2 (1 overdue)`. An issue
  counts as overdue, once, if any of its dates is.

Give every form since an issue opened, since the program remembers nothing between runs.

## What the factory sees
It gets each question's status, a rating, and its progress, actions and due dates, and is told if no
evidence was entered. It gets no evidence, notes or standards, and no count from an earlier visit.

- It is told "widespread" exactly when, under `standard.widespread`, workers agree, or observations
  and documents alone show the violation in enough departments, or its own report has that many rows
  for the question, counting the pooled one. Otherwise it is given no scope. It is never told
  "isolated".
- With no scope, an established issue is rated "at least low" if it is minor, and "at least medium"
  if it is serious. The overall rating is the worst that the factory is told. It begins with "at
  least" just when it would be worse were every issue with no scope widespread.
- Its carried rating goes only by what it was told, where "at least medium" is between "medium" and
  "high", and "at least low" between "low" and "medium". So for a continuing issue, one report may
  have that line when the other doesn't.
- One more report of a violation can withhold the rows, and so turn "high" into "at least medium".
- A count is shown only if those who reported a violation, and those who didn't, each number at
  least `minimum_group`.
- Small departments are pooled, with the smallest other one if the pool is still too small. If any
  row then can't be shown, none is.
- No report is written if a name, a question or an action in it has the identifier of an interviewee
  at any visit, however that is spaced, accented or keyed in Khmer. Codes such as `W01` are best,
  since one such as `2` would clash with "over 2 hours", and part of a name isn't noticed.
- If an identifier has spaces between its words, they are searched for in reverse order too, but in
  no other. With `Sok Chan Dara` listed, "Dara Chan Sok" stops the report, and "Chan Dara Sok" gets
  through. So does "Dara Sok" if the list has `Sok-Dara` or `SokDara`.

The status is always told, and it can point to a worker who alone could have raised the issue, such
as maternity pay. If the standard needed every worker who was asked, "established" or "widespread"
can show that they all spoke, even with no count. Whether an issue is resolved can show where
workers were asked. So across visits, a swap of two workers' answers is hidden only if both
answered. Read the report before sending it.

## As a library
Add it to your project with `stet add DIR labor/findings`, where DIR is this folder. It does no
input or output, and [findings.stet](findings.stet) lists what it offers. Build a `Form` in code, or
parse one:

```stet
import labor/findings { FactoryReport, Form, History, render_history_for_inspector }

pub fn both_reports(sources: [List<u8>]) -> (Text, Text) {
  visits = History.of(sources.map(source => Form.parse(source)))
  (render_history_for_inspector(visits), FactoryReport.of_history(visits).render())
}
```

For a single form, `Inspection.of`, `render_for_inspector` and `FactoryReport.of` do the same.

For a layout of your own, use each of `visits.latest.issues` and its `verdict()`, with
`visits.standings()` and `visits.unlisted()`. A standing's `for_inspector()` has the carried rating
to print, if any, and the `orders`. For the factory, use a FactoryReport's `findings`, `unlisted`
and `overall_rating()`, which hold no more of a scope or a rating than it prints.

## What is proved, and what isn't
The proofs start from parsed forms, and end at the findings that are about to be printed. They don't
rule out a crash, and they take on trust which spellings of a name match, and which actions print
the same. In them, a worker is one listed identifier, so someone who is listed as both `Sok Dara`
and `Dara Sok` is two workers.

Proved of reading a form:
- It is accepted exactly when the factory's name isn't blank, no question id, department or
  interviewee is blank or listed twice, no two interviewees are spelled alike, each entry's
  question, interviewee and department are listed and go together, and no remedy would fall due
  after the year 9999.
- Each question's issue has its severity, its standard, its remedy's action and due date, and
  exactly the entries on it, each under the worker and department that the form lists.
- Several forms are accepted exactly when each is, they name one factory, and no two share a date.
  Each is then one visit, in order of date.

Proved of weighing one visit, for the inspector's findings:
- Each interviewee counts once. Repeating or reordering entries, even under another spelling,
  changes no total and no finding.
- Adding documents or observations that show compliance changes no status, scope or rating.
- An issue's status, scope and rating are exactly those in "How it is weighed".
- More evidence of a violation never lowers a status, a scope or a rating.
- One worker's word alone can't establish a violation, unless the standard accepts one worker or one
  kind of source. Nor can it make one widespread, unless the standard accepts one worker or one
  department. A document that the worker hands over counts as a second kind of source.

Proved of following an issue:
- It opens and is resolved exactly as "Following a violation" says. Its progress, carried ratings,
  actions and due dates are as given there. That the factory's findings never get the inspector's
  carried rating in place of its own is only tested.
- An established violation stays open until one later visit finds no sign of it and meets that
  section's three conditions, which needn't mean asking the workers who reported it. A visit with
  only management's records, or with no evidence, never resolves it.
- An issue is never resolved while a department where it was observed or documented since it opened
  hasn't been rechecked, or without an answer from each department that answered at a visit that
  established it.
- Every action ordered at a visit that establishes an issue stays with it until it's resolved, due
  no later than any such visit made it.
- An open issue that the latest form leaves out is still among the findings.
- While an issue is open, a report's overall rating is at least as bad as each rating that its
  reader was given at the visits that have established the issue since it opened.
- The inspector's overall rating is exactly the worst of the latest visit's ratings and the carried
  ones.
- Adding management's records of compliance, at any visits, changes no progress, action or due date,
  and none of the inspector's ratings, carried or not.
- Changing what workers said changes no progress, action or due date, as long as the same workers
  answered and each visit's status stays the same.

Proved of the factory's version:
- Each issue has the inspector's status, progress, actions and due dates, and none is left out.
- A question is marked as not examined exactly when the latest form has no evidence on it.
- An issue is called widespread, and its rating begins with "at least", exactly as "What the factory
  sees" says.
- Every scope and rating, and the overall rating, is true of the inspector's findings. A carried
  rating is true of the worst that the inspector has given the issue since it opened.
- Swapping two workers' answers to a question changes nothing in that visit's finding, unless it
  changes the rows of counts. The status can still show that a worker spoke: see "What the factory
  sees".
- A total counts the workers who answered that question. A department's row counts just those in
  that department, and the pooled row those in all the departments that have no row.

Checked on every run, with a proof that the check is never skipped:
- Each count of workers has at least the minimum on both sides. An issue's rows add up to its
  total, so subtraction leaves nobody over. Counts that fail this are withheld.
- Each entered text that the factory's version prints is searched, by itself, for every identifier
  that any visit lists, and the report is refused exactly when the search finds one. The search
  itself is only tested, and can't see a worker who is described in other words or by part of a
  name. The report's own words, its counts and its dates aren't searched.

Only tested:
- Parsing the JSON, which names and actions are blank, which names match or are alike, which actions
  print the same, the refusals' wording and the exit codes.
- Which departments are pooled, and that counts are shown when they may be. The factory's whole
  report is compared with a plain model.
- That the counts and the choice of rows give away nobody's answer. This is tried for nine workers
  on one question, and doesn't cover what the status or the scope shows.
- That the factory's overall rating begins with "at least" only when it has to.
- That swapping two workers' answers at any visit leaves the factory's whole report as it was,
  carried ratings included, unless it changes that visit's rows.
- That management's records of compliance leave the factory's carried rating as it was.
- What is overdue, the counts of open issues and of questions not examined, the `Missing:` line, and
  the order and wording of unlisted issues. Both reports on several visits are compared with a plain
  model.
- The printed text of both reports, with their summaries, and that identifiers and notes leave no
  trace in the factory's.
- That another project can add the library, and gets the same reports as the command.
