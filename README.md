# Factory Inspection Findings

Weighs documents, observations and worker interviews into labor inspection findings. It writes a
full report for inspectors, and a protected one for the factory's management.

    stet build
    tmp/main inspector examples/lotus.json
    tmp/main factory examples/lotus.json

Give `-` to read standard input. The exit code is 1 if the inspection is refused, 2 for a wrong
command line or an unreadable file, and 3 if output was lost.

This is part of the factory's version. The boiler room had one interviewee, so it is pooled with
Cutting:

    [overtime] Is overtime voluntary?
      Finding: established, widespread
      Rating: high
      Factory records that show compliance do not overturn this.
      Workers reporting a violation: 9 of 15
        Sewing: 5 of 8
        All other departments: 4 of 7

## Entering an inspection
Start from [examples/lotus.json](examples/lotus.json). Text may be in Khmer or English.

| Field | Holds |
|-|-|
| `factory`, `date` | The factory's name, and a date such as `2027-01-05` |
| `minimum_group` | The smallest group of workers that the factory may see counted, 2 or more |
| `standard` | How much agreement is needed (see below) |
| `departments` | Each one's `name`, and the identifiers of its `interviewees` |
| `questions` | Each one's `id`, `text` and `severity`, and its own `standard` if it differs |
| `evidence` | Each item's `question`, `source`, `department`, what it `shows` (`violation` or `compliance`), and an optional `note` |

A source is `{"interview": "W01"}`, `"observation"`, `"management_record"` or `"other_document"`.
An interview needs no department.

## How it is weighed
Workers *agree* when at least `workers` different people report the violation, and they are at
least `percent` of those who answered that question.

- **Established:** under `standard.established`, workers agree, or `source_kinds` of the three kinds
  (interviews, observations, documents) show the violation. Set `observation_suffices` to let an
  observation do it alone, or `admission_suffices` to let management's own records.
- **Suspected:** something shows a violation, but falls short of that.
- **Unsupported:** nothing shows a violation.
- **Widespread:** under `standard.widespread`, workers agree, or the violation shows in at least
  `departments` departments. Otherwise it is **isolated**.

| Severity of an established issue | Rating if isolated | Rating if widespread |
|-|-|-|
| `minor` | low | medium |
| `serious` | medium | high |
| `zero_tolerance` | critical | critical |

A suspected issue is rated "follow up", and an unsupported one "no finding". The overall rating is
the worst of them all.

## What the factory sees
It gets each question's finding and rating, but no evidence, notes or standards.

- A count is shown only if those who reported a violation, and those who didn't, each number at
  least `minimum_group`.
- Small departments are pooled, with the smallest other one if the pool is still too small. If any
  row then can't be shown, none is.
- No report is written if a name or a question in it has an interviewee's identifier. Codes such
  as `W01` are best, since an identifier such as `2` would clash with "over 2 hours".

A finding alone can still hint at who spoke (see [NOTES.md](NOTES.md)), so read it before sending.

## As a library
The modules in src/, apart from main, do no input or output. Build a `Form` in code, or parse one:

```stet
import /src/factory_report { FactoryReport }
import /src/form { Form }
import /src/inspection { Inspection }
import /src/inspector_report

pub fn both_reports(source: [u8]) -> (Text, Text) {
  inspected = Inspection.of(Form.parse(source))
  (inspector_report.render(inspected), FactoryReport.of(inspected).render())
}
```

For a layout of your own, use each of `inspected.issues` and its `verdict()`, or a FactoryReport's
`findings`.

## What is proved, and what isn't
Proved, for any evidence on an issue:
- Each identifier counts once. Repeating or reordering evidence changes no total and no finding.
- Adding records that show compliance changes no status, scope or rating.
- An issue is unsupported exactly when nothing shows a violation.
- One worker alone can't establish a violation, unless the standard accepts one worker or one kind
  of source.
- The factory's findings are the same as the inspector's, and none is left out.
- Each count of workers in them has at least the minimum on both sides. An issue's rows add up to
  its total, so subtraction leaves nobody over. This holds because the counts are checked on every
  call, and withheld if they fail.

Checked on every run: no entered text in the factory's version has a listed identifier. The search
is only tested, and can't see a worker who is described in other words.

Only tested: reading the form, matching spellings of a name, sorting evidence into issues, the
thresholds (against a plain model), the ratings, which departments are pooled, and the printed text
of both reports, including that identifiers and notes leave no trace in the factory's.
