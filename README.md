# Factory Inspection Findings

Weighs documents, observations and worker interviews into labor inspection findings. It writes a
full report for inspectors, and a protected one for the factory's management.

    stet build
    tmp/main inspector examples/lotus.json
    tmp/main factory examples/lotus.json

Give `-` to read standard input. The exit code is 1 if the inspection is refused, 2 for a wrong
command line or an unreadable file, and 3 if output was lost.

This is part of the factory's version. The boiler room had one interviewee, so it is pooled with
Cutting:

    [overtime] Is overtime voluntary?
      Finding: established, widespread
      Rating: high
      Factory records that show compliance do not overturn this.
      Workers reporting a violation: 9 of 15
        Sewing: 5 of 8
        All other departments: 4 of 7

## Entering an inspection
Start from [examples/lotus.json](examples/lotus.json). Text may be in Khmer or English.

| Field | Holds |
|-|-|
| `factory`, `date` | The factory's name, and a date such as `2027-01-05` |
| `minimum_group` | The smallest group of workers that the factory may see counted, 2 or more |
| `standard` | How much agreement is needed (see below) |
| `departments` | Each one's `name`, and the identifiers of its `interviewees` |
| `questions` | Each one's `id`, `text` and `severity`, and its own `standard` if it differs |
| `evidence` | Each item's `question`, `source`, `department`, what it `shows` (`violation` or `compliance`), and an optional `note` |

A source is `{"interview": "W01"}`, `"observation"`, `"management_record"` or `"other_document"`.
An interview needs no department.

A form is refused if two listed interviewees, in any departments, differ only in the spaces or
punctuation between letters, or in the accents on Latin letters, such as `Sok Dara` and `SokDara`.
If they really are two people, add a number to one. `L1-12` and `L11-2` are different workers, and
so are Khmer names that differ by a vowel sign.

## How it is weighed
Workers *agree* when at least `workers` different people report the violation, and they are at
least `percent` of those who answered that question.

- **Established:** under `standard.established`, workers agree, or `source_kinds` of the three kinds
  (interviews, observations, documents) show the violation. Set `observation_suffices` to let an
  observation do it alone, or `admission_suffices` to let management's own records.
- **Suspected:** something shows a violation, but falls short of that.
- **Unsupported:** nothing shows a violation.
- **Widespread:** under `standard.widespread`, workers agree, or the violation shows in at least
  `departments` departments. Otherwise it is **isolated**.

| Severity of an established issue | Rating if isolated | Rating if widespread |
|-|-|-|
| `minor` | low | medium |
| `serious` | medium | high |
| `zero_tolerance` | critical | critical |

A suspected issue is rated "follow up", and an unsupported one "no finding". The overall rating is
the worst of them all.

## What the factory sees
It gets each question's status and a rating, but no evidence, notes or standards.

- It is told "widespread" exactly when, under `standard.widespread`, workers agree, or observations
  and documents alone show the violation in enough departments, or its own report has that many rows
  for the question, counting the pooled one. Otherwise it is given no scope. It is never told
  "isolated".
- With no scope, an established issue is rated "at least low" if it is minor, and "at least medium"
  if it is serious. The overall rating is the worst that the factory is told. It begins with "at
  least" just when it would be worse were every issue with no scope widespread.
- One more report of a violation can withhold the rows, and so turn "high" into "at least medium".
- A count is shown only if those who reported a violation, and those who didn't, each number at
  least `minimum_group`.
- Small departments are pooled, with the smallest other one if the pool is still too small. If any
  row then can't be shown, none is.
- No report is written if a name or a question in it has an interviewee's identifier, however that
  is spaced, accented or keyed in Khmer. If an identifier has spaces between its words, they are
  searched for in reverse order too. Codes such as `W01` are best, since one such as `2` would clash
  with "over 2 hours", and part of a name isn't noticed.

The status is always told, and it can point to a worker who alone could have raised the issue, such
as maternity pay. If the standard needed every worker who was asked, "established" or "widespread"
can show that they all spoke. So read the report before sending it.

## As a library
Add it to your project with `stet add DIR labor/findings`, where DIR is this folder. It does no
input or output, and [findings.stet](findings.stet) lists what it offers. Build a `Form` in code, or
parse one:

```stet
import labor/findings { FactoryReport, Form, Inspection, render_for_inspector }

pub fn both_reports(source: [u8]) -> (Text, Text) {
  inspected = Inspection.of(Form.parse(source))
  (render_for_inspector(inspected), FactoryReport.of(inspected).render())
}
```

For a layout of your own, use each of `inspected.issues` and its `verdict()`, or a FactoryReport's
`findings` and `overall_rating()`, which hold no more of a scope or a rating than it prints.

## What is proved, and what isn't
The proofs start from a parsed form, and end at the findings that are about to be printed. They
cover calls that return, and take on trust which spellings of a name match.

Proved of reading a form:
- It is accepted exactly when no listed name is blank or repeated, no two interviewees are spelled
  alike, and each entry's question, interviewee and department are listed and go together.
- Each question's issue has its severity, its standard and exactly the entries on it, each under
  the worker and department that the form lists.

Proved of weighing it, for the inspector's findings:
- Each interviewee counts once. Repeating or reordering entries, even under another spelling,
  changes no total and no finding.
- Adding documents or observations that show compliance changes no status, scope or rating.
- An issue's status, scope and rating are exactly those in "How it is weighed".
- More evidence of a violation never lowers a status, a scope or a rating.
- One worker's word alone can't establish a violation, unless the standard accepts one worker or one
  kind of source. Nor can it make one widespread, unless the standard accepts one worker or one
  department. A document that the worker hands over counts as a second kind of source.

Proved of the factory's version:
- Each issue has the inspector's status, and none is left out.
- An issue is called widespread, and its rating begins with "at least", exactly as "What the factory
  sees" says.
- Every scope and rating, and the overall rating, is true of the inspector's findings.
- Swapping two workers' answers to a question changes nothing in its finding, unless it changes the
  rows.
- A total counts the workers who answered that question. A department's row counts just those in
  that department, and the pooled row those in all the departments that have no row.

Checked on every run, with a proof that the check is never skipped:
- Each count of workers has at least the minimum on both sides. An issue's rows add up to its
  total, so subtraction leaves nobody over. Counts that fail this are withheld.
- Each entered text that the factory's version prints is searched, by itself, for every listed
  identifier, and the report is refused exactly when the search finds one. The search itself is only
  tested, and can't see a worker who is described in other words or by part of a name. The report's
  own words, its counts and its date aren't searched.

Only tested:
- Parsing the JSON, which names are blank, match or are alike, the refusals' wording and the exit codes.
- Which departments are pooled, and that counts are shown when they may be. The factory's whole
  report is compared with a plain model. That the counts and the choice of rows give away nobody's
  answer is tried for nine workers, on one question, and leaves out what the finding itself shows.
- That the factory's overall rating begins with "at least" only when it has to.
- That a swap of answers in the form changes nothing in the factory's whole report but by its rows.
  The proof is of one issue's evidence and its finding.
- The printed text of both reports, with their summaries, and that identifiers and notes leave no
  trace in the factory's.
- That another project can add the library, and gets the same reports as the command.
