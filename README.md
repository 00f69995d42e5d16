# Factory Inspection Findings

A factory's records often say one thing, and its workers say another. This program helps a labor
inspector to weigh them. You enter the documents, observations and interviews from a visit, and say
how much agreement you need. For each question on your checklist, it tells you whether a violation
is established, how far it has spread and how bad it is. At later visits, it follows each violation
until you've found it put right.

It writes two reports, because a worker who is known to have complained can be punished for it.

- **The inspector's report** has all the evidence, and identifies the workers. Never give it to the
  factory.
- **The factory's version** tells management what was found and what to do about it. It leaves out
  the evidence, the workers' identifiers and any count of a small group. It can't hide everything,
  so read [What to watch for](#what-to-watch-for) before you send one.

## Running it
Run `stet build` once in this folder, which makes the program `tmp/main`. In the examples below,
type what follows the `$`. The other lines are what the program prints.

### One visit
Each visit is written down in a file called a *form*. [examples/lotus.json](examples/lotus.json) is
the form for a visit in January. This command shows the first 20 lines of the inspector's report:

```console
$ tmp/main inspector examples/lotus.json | head -n 20
INSPECTOR'S REPORT
Confidential: this identifies workers. Never give it to the factory.

Factory: Lotus Garment Co.
Inspected: 2027-01-05
Issues: 2 established, 1 suspected, 1 unsupported
Overall rating: critical

[overtime] Is overtime voluntary?
  Finding: established, widespread
  Rating: high
  Severity: serious
  To be established: 3 workers and 30% of those asked, or 2 kinds of source
  To be widespread: 5 workers and 50% of those asked, or 2 departments
  Workers reporting a violation: 9 of 15
  Kinds of source showing it: 1
  Departments showing it: 3
  Conflict: management record shows compliance
  In Boiler room (1 of 1 reporting):
    violation   interview with W15: មិនអាចបដិសេធបានទេ
```

This one prints the factory's version of the same visit:

```console
$ tmp/main factory examples/lotus.json
FACTORY REPORT
Workers are counted only where at least 3 reported a violation and 3 did not.
Where there is no count, workers may or may not have been asked.
Where no scope is given, a violation may be isolated or widespread.

Factory: Lotus Garment Co.
Inspected: 2027-01-05
Issues: 2 established, 1 suspected, 1 unsupported
Overall rating: critical

[overtime] Is overtime voluntary?
  Finding: established, widespread
  Rating: high
  Factory records that show compliance do not overturn this.
  Workers reporting a violation: 9 of 15
    Sewing: 5 of 8
    All other departments: 4 of 7

[exits] Are emergency exits unlocked?
  Finding: established
  Rating: critical

[union] Are union members treated equally?
  Finding: suspected
  Rating: follow up

[age] Are all workers of legal age?
  Finding: unsupported
  Rating: no finding
```

Only one worker was interviewed in the boiler room, so the factory sees her counted with Cutting,
under "All other departments". To save a report, end the command with `> report.txt`.

### A follow-up visit
Write a new form for the later visit, and give it together with the earlier ones, in any order. The
report is on the latest visit.

```console
$ tmp/main factory examples/lotus.json examples/lotus-february.json
FACTORY REPORT
Workers are counted only where at least 3 reported a violation and 3 did not.
Where there is no count, workers may or may not have been asked.
Where no scope is given, a violation may be isolated or widespread.

Factory: Lotus Garment Co.
Inspected: 2027-02-04
Issues: 1 established, 0 suspected, 2 unsupported
Overall rating: critical
Open issues: 2 (0 overdue)

[overtime] Is overtime voluntary?
  Finding: unsupported
  Rating: no finding
  Progress: resolved

[exits] Are emergency exits unlocked?
  Finding: unsupported
  Rating: no finding
  Progress: not rechecked, open since 2027-01-05
  Carried rating: critical

[union] Are union members treated equally?
  Finding: established
  Rating: at least medium
  Progress: new
  Action: Treat members equally.
  Due: 2027-02-18
```

Workers in every department now say that overtime is voluntary, so that issue is resolved. The only
new evidence on the exits is management's own checklist, so that issue stays open, and keeps the
factory's rating at critical. The inspector's report says what is needed to close it:

```console
$ tmp/main inspector examples/lotus.json examples/lotus-february.json | grep Missing
  Missing: an observation or other document showing compliance in Cutting
```

### If something goes wrong
If a form or a report is refused, the program prints the reason and no report, and ends with exit
code 1. If it refuses one of several forms, it names the file. The exit code is 2 for a wrong
command or a file that can't be read, and 3 if the report couldn't be written out in full.

## Entering an inspection
A form is a text file in the JSON format, and its text may be in Khmer or English. Start from a copy
of one of the examples, or of this short one. In place of a file's name, you can give `-` to have
the program read a form from standard input.

```json
{
  "factory": "Lotus Garment Co.",
  "date": "2027-01-05",
  "minimum_group": 3,
  "standard": {
    "established": {"workers": 3, "percent": 30, "source_kinds": 2},
    "widespread": {"workers": 5, "percent": 50, "departments": 2}
  },
  "departments": [{"name": "Cutting", "interviewees": ["W01", "W02"]}],
  "questions": [
    {
      "id": "exits", "text": "Are emergency exits unlocked?", "severity": "zero_tolerance",
      "remedy": {"action": "Unlock the east door.", "days": 1}
    }
  ],
  "evidence": [
    {"question": "exits", "source": {"interview": "W01"}, "shows": "violation"},
    {
      "question": "exits", "source": "observation", "department": "Cutting", "shows": "violation",
      "note": "East door padlocked at 10:40."
    }
  ]
}
```

- `factory` and `date` say where and when the visit was.
- `minimum_group` is the smallest group of workers that the factory may see counted. It has to be 2
  or more.
- `standard` says how much agreement you need, as the next section explains.
- `departments` lists each department, with an identifier for each worker whom you interviewed
  there. Codes such as `W01` are safer than names. A worker belongs to one department.
- `questions` is your checklist. A question's `severity` is `minor`, `serious` or `zero_tolerance`.
  It may have a `standard` of its own, which replaces the form's. It may also have a `remedy`, which
  is ordered if this visit establishes the violation. A remedy needs an `action` that isn't blank,
  and allows from 0 to 3650 `days`.
- `evidence` has an entry for each thing that you heard, saw or read. An entry `shows` either
  `violation` or `compliance`, and may have a `note`.

An entry's `source` is one of these four:

- `{"interview": "W01"}` is what a worker told you. It counts toward that worker's department, so
  the entry needn't name one.
- `"observation"` is what you saw yourself.
- `"management_record"` is a document that management keeps, such as a payroll.
- `"other_document"` is any other document, such as a pay slip, whoever hands it over.

The last three need a `department`. If a document covers several, enter it once for each.

Every name needs a letter or a digit. Names match whatever their capitals or punctuation, so `W-01`
and `w01` are one worker. A form is refused if it has an unknown field, lists a name twice, or has
evidence under a name that it doesn't list. It's also refused if two interviewees, in any
departments, differ only in the spaces or punctuation between letters, or in the accents on Latin
letters, such as `Sok Dara` and `SokDara`. If they really are two people, add a number to one.
`L1-12` and `L11-2` are different workers, and so are Khmer names that differ by a vowel sign.

## The rules
### How a visit is weighed
Each question, with the evidence on it, is called an *issue*. A worker counts once on an issue,
however often they repeat it. One who both reports and denies a violation counts as reporting it. No
document or observation of compliance lowers a finding. Your report shows both kinds of conflict.

Workers *agree* when at least `workers` different people report the violation, and they are at least
`percent` of those who answered that question. Each issue has one of three statuses:

- It is **established** if, under `standard.established`, workers agree, or the violation shows in
  at least `source_kinds` of the three kinds of source, which are interviews, observations and
  documents. Add `"observation_suffices": true` there to let an observation do it alone, or
  `"admission_suffices": true` to let management's own records.
- It is **suspected** if something shows a violation, but falls short of that.
- It is **unsupported** if nothing shows a violation.

An established or suspected issue also has a *scope*. It is **widespread** if, under
`standard.widespread`, workers agree, or the violation shows in at least `departments` departments.
Otherwise it is **isolated**. An established issue is rated by this table:

| Severity | Rating if isolated | Rating if widespread |
|-|-|-|
| `minor` | low | medium |
| `serious` | medium | high |
| `zero_tolerance` | critical | critical |

A suspected issue is rated "follow up", which is milder than any of those, and an unsupported one is
rated "no finding". The overall rating is the worst of them all.

A question with no evidence is unsupported, and both reports end it with `No evidence was entered.`
If the latest form has any such questions, both summaries count them, in a line such as
`Not examined: 1 of 4`.

### How a violation is followed
The forms have to name one factory, and no two may share a date. Factories, question ids and
departments match across visits as names do within a form. Workers aren't matched across visits.

Each visit is weighed by itself. An issue *opens* at a visit that establishes it, and stays open
until a later one *resolves* it. That takes a single visit where it's unsupported, and where all
three of these hold:

1. You have an observation or an `other_document` showing compliance in every department where an
   observation or any document has shown the violation since it opened. That includes visits where
   it was only suspected. Management's records of compliance won't do.
2. Enough workers answer the question. For each visit that established the issue since it opened,
   you need as many as that visit's `established.workers`, or as answered then, if that's fewer.
3. Someone answers from every department where anyone answered at one of those visits, however few
   they were and whatever they said.

Interviews at a visit where the issue was only suspected add nothing to recheck.

With several forms, both reports give a `Progress:` line after the rating of each issue that is open
or has just been resolved:

| Progress | Meaning |
|-|-|
| `new` | It opened at the latest visit, for the first time. |
| `recurred` | It opened at the latest visit, having been resolved before. |
| `continuing, open since DATE` | It was already open, and is established again. |
| `signs remain, open since DATE` | It is open, and is now only suspected. |
| `not rechecked, open since DATE` | It is open, and the latest visit found no sign of it, but didn't do enough to resolve it. Your report has a `Missing:` line, which says what was lacking and where. |
| `resolved` | It was resolved at the latest visit. |

**An open issue keeps its worst rating.** Its `Carried rating:` is the worst that the same report
gave it at the visits that have established it since it opened, even if you've lowered its severity
since. That counts toward the overall rating. If the issue is established now, the line appears only
if an earlier rating was worse. An issue that recurs carries nothing from before it was resolved.

**An open issue keeps its actions.** Even with one form, it has an `Action:` and a `Due:` line for
each different action from the visits that have established it since it opened, in the order first
given. Actions that print the same appear once, with the earliest of their dates. A date is overdue
if the latest visit is after it.

**An open issue stays even if the latest form leaves its question out.** Such issues come last, in
the order that they opened, with their last id and wording, and with no finding or rating for the
latest visit. The `Issues:` line doesn't count them.

With several forms, the summary ends with a line such as `Open issues: 2 (1 overdue)`. An issue
counts as overdue, once, if any of its dates is.

### What the factory sees
The factory gets each question's status, a rating, and its progress, actions and due dates, and is
told if no evidence was entered. It gets no evidence, notes or standards, and no count from an
earlier visit.

**It sees only counts that are large enough.** A count is shown only if those who reported a
violation, and those who didn't, each number at least `minimum_group`. Departments where fewer than
twice that many answered are pooled in one row, along with the smallest other department if the pool
is still too small. If any row then can't be shown, none is.

**It may be given no scope,** since a scope can show where the workers who spoke are. It is never
told "isolated". An established or suspected issue is called "widespread" exactly when, under
`standard.widespread`, workers agree, or observations and documents alone show the violation in
enough departments, or the factory's own report has that many rows for the question, counting the
pooled one.

**Its ratings go only by what it's told.** With no scope, an established issue is rated "at least
low" if it's minor, and "at least medium" if it's serious. For a carried rating, "at least low" is
between "low" and "medium", and "at least medium" is between "medium" and "high". The overall rating
is the worst that the factory is told. It begins with "at least" just when it would be worse if
every issue with no scope were widespread.

**Its version is refused if it would name an interviewee.** The program searches each name, question
and action in it for the identifier of every interviewee at any visit, however that is spaced,
accented or keyed in Khmer. If an identifier has spaces between its words, they are searched for in
reverse order too. Reword the text or change the identifier, and run it again.

[NOTES.md](NOTES.md) has the finer points, such as exactly which spellings match.

## What to watch for
These limits follow from the rules above, and the program gives no warning of most of them.

### Before you trust a report
- **Give every form since an issue opened.** The program remembers nothing between runs, so leaving
  out a form silently drops its open issues.
- **Check the dates.** A mistyped year puts the visits in the wrong order, so that an older clean
  visit can resolve a newer violation. No report lists the visits that it read.
- **Keep each question's id for that question.** If you reuse an id, or renumber your checklist,
  evidence on the new question can resolve the old issue.
- **List each worker in just one way.** `Sok Dara`, `Dara Sok` and `សុខ ដារា` count as three
  workers, and could establish an issue between them.
- **One worker can be enough.** Her interview and a document that she hands over are two kinds of
  source.
- **Asking more workers elsewhere can outweigh a whole department.** If all 8 in Sewing report a
  violation and 19 others deny it, that's under a standard of 30%, and the issue is only suspected.
- **An issue that is only suspected doesn't open,** even if it's child labor. Nothing reminds you of
  it at the next visit, and signs from two forms don't add up.
- **"No finding" may rest on very little.** Any one entry makes a question examined, even a
  management record of compliance.
- **"Resolved" doesn't mean that you went back to the workers who complained.** Others from the same
  departments will do, even those who denied the violation before.
- **A document can clear what you saw.** One `other_document` of compliance can resolve a padlocked
  door, without anyone looking at it.
- **A department that has closed or been renamed still has to be rechecked.** The later form has to
  list its old name, and have evidence under that name, or the issue can't be resolved.
- **An action stays until its issue is resolved,** even one that the factory has carried out, so it
  may still read as overdue.
- **The two reports' ratings can differ.** One more worker reporting a violation can withhold the
  rows, and so turn the factory's "high" into "at least medium". One report may also have a carried
  rating when the other doesn't.

### Before you send the factory's version
Read it as a manager would who knows whom you interviewed.

- **The status can show that a worker spoke.** It is always told. It points to a worker who alone
  could have raised the issue, such as maternity pay, or who was the only one asked. If the standard
  needed everyone who was asked, "established" or "widespread" shows that they all spoke.
- **A missing count can show that nearly everyone spoke.** With the example's standard and minimum,
  15 workers asked and no other evidence, a widespread issue has no count just when 13 or more
  report it.
- **A second version of a report can give away a late interview.** If one says `8 of 14` and the
  next `9 of 15`, the factory knows what the last worker said.
- **Progress can show where you asked.** Whether an issue is resolved depends on which departments
  answered. So across visits, the report hides which of two workers complained only if both of them
  answered.
- **Your own words can point to a worker.** An action about "the Boiler room attendant" is printed,
  even though the counts hide her.
- **The search for identifiers misses other ways of writing a name.** It doesn't notice part of a
  name, so "Sok Dara" gets through if you listed `Ms Sok Dara`. Nor does it notice `W1` for `W01`,
  or a name in Khmer that you listed in Latin letters. With `Sok Chan Dara` listed, it finds "Dara
  Chan Sok" but not "Chan Dara Sok", and it misses "Dara Sok" if you listed `Sok-Dara` or `SokDara`.
- **The search can also stop a harmless report.** An identifier such as `2` clashes with "over 2
  hours". An earlier action that names an interviewee stops every factory's version until its issue
  is resolved, or you reword that form.

## Using it as a library
A programmer can add it to a Stet project with `stet add DIR labor/findings`, where DIR is this
folder. It does no input or output, and [findings.stet](findings.stet) lists what it offers. Build a
`Form` in code, or parse one:

```stet
import labor/findings { FactoryReport, Form, History, render_history_for_inspector }

pub fn both_reports(sources: [List<u8>]) -> (Text, Text) {
  visits = History.of(sources.map(source => Form.parse(source)))
  (render_history_for_inspector(visits), FactoryReport.of_history(visits).render())
}
```

For a single form, `Inspection.of`, `render_for_inspector` and `FactoryReport.of` do the same.

For a layout of your own, use each of `visits.latest.issues` and its `verdict()`, with
`visits.standings()` and `visits.unlisted()`. A standing's `for_inspector()` has the carried rating
to print, if any, and the `orders`. For the factory, use a FactoryReport's `findings`, `unlisted`
and `overall_rating()`, which hold no more of a scope or a rating than it prints.

## What is proved, and what is only tested
A rule that's *proved* has been shown by the compiler to hold for every possible form. One that's
*tested* has only been tried on examples, many of them made at random. The proofs begin once a
form's JSON has been read, and end just before the findings are printed. They don't rule out a
crash, and they take on trust which names match and which actions print the same.

These things are proved:

- Each entry counts under the question, worker and department that the form gives it.
- Your statuses, scopes and ratings are those in "How a visit is weighed". Each listed worker counts
  once, and no document or observation of compliance lowers a finding.
- An issue opens, stays open and is resolved as "How a violation is followed" says, with the
  progress, carried rating, actions and due dates given there. Management's records alone never
  resolve it, and no action is lost or put off while it's open.
- While an issue is open, neither report's overall rating is better than a rating that the issue has
  had in that report since it opened.
- The factory gets every issue, with your status, progress, actions and due dates. Each scope,
  rating and count that it's told is true of your findings.
- Swapping two workers' answers to a question changes nothing in the factory's finding for that
  visit, unless it changes the rows of counts. The status can still show that a worker spoke.

These two are checked on every run, with a proof that the check is never skipped:

- Each count that the factory sees has at least the minimum on both sides, and an issue's rows add
  up to its total. Counts that fail this are withheld.
- Each text of yours that the factory's version prints is searched, by itself, for every identifier.
  The program's own words, counts and dates aren't searched.

These things are only tested:

- The program reads the JSON correctly, matches the right names, and finds an identifier when it
  searches.
- It pools the right departments, and its counts give away nobody's answer. The last is tried only
  for nine workers on one question.
- The factory never gets your carried rating in place of its own. Management's records of compliance
  don't change its carried rating, and nor does a swap of two answers that leaves the rows alone.
- The printed reports are right. That includes what is overdue, the order of the issues, the counts
  in the summary, the `Missing:` line, and when the overall rating says "at least". Your notes leave
  no trace in the factory's version.
- The messages and exit codes are right, and this page's examples run as shown.
