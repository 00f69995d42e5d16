# Reviews

## 2027-01-08, of 4640c0b
One small bug, and none in the findings, the ratings or what is carried between visits. Below,
"January" is examples/lotus.json, and a later visit is that form with only the evidence given.

### What was tried
- Both reports on 5,000 random histories of 1 to 6 visits, in any order, against a separate model
  written from README.md. Every status, rating, progress, due date, total and row agreed.
- Damaged and odd JSON: repeated keys, misspelled fields, a byte order mark, UTF-16, a file cut
  short, two forms in one file, and dates and numbers at their limits.
- About 50 ways to write an identifier in a question, in Khmer, English and other scripts, and
  control characters in printed text.
- One form given twice or through a link, a report piped back in, and a full disk.
- The library from another project, with forms built in code.
- A million entries in one form (5 s), and 1.8 million over 60 visits (8 s).

### Bug
1. **A blank factory name is accepted (small).**
   - Input: January with `"factory": ""`, `"  "` or `"***"`.
   - Right answer: a refusal with exit code 1, as for a blank department. NOTES.md says "A name
     needs a letter or a digit", and README.md calls this field the factory's name.
   - What it did: exit code 0, and a report headed `Factory: ` or `Factory: ***`. Such names also
     pass as one factory. With January named `""`, a February form named `"???"` that observes
     compliance on exits in Cutting gave January's locked exit `Progress: resolved`.

### For the owner to decide
Each of these was seen, and follows README.md or NOTES.md, but could hurt someone. The worst are
first.

1. **The factory can tell that a worker spoke, with no warning to the inspector.** Its own record
   shows the overtime violation, and only W15 is asked. It reads `established` if she reports it,
   and `suspected` if she doesn't. Likewise, if only three workers are asked and the standard needs
   three, `established` shows that all of them spoke. Should the inspector be warned?
2. **An issue can be resolved without going back to those who reported it.** W09 and W10 (Cutting)
   and W15 (Boiler room) establish forced overtime. In February three Sewing workers deny it: it's
   `resolved`, and the overall rating is "no finding". January's 9 of 15 is also resolved by asking
   just W06, W07 and W12, who denied it then too. Going by who spoke would give them away, but a
   recheck could need more workers, or every department that was asked.
3. **A violation that was seen while an issue was open needn't be rechecked.** After January's
   locked exit in Cutting, February observes one in Sewing, under the form's general standard, so
   it's only suspected. March observes compliance in Cutting alone, and exits is `resolved`.
4. **A question id that is reused closes the old issue.** February words `exits` as "Are exit signs
   lit?", makes it minor, and observes compliance in Cutting. The locked exit is `resolved`, and
   neither report says that the question changed. A renumbered checklist would do this.
5. **Some ways of naming a worker reach the factory.** "Pay Sok Dara" is printed if the list has
   `Ms Sok Dara`, `Sok Dara (Sewing)` or `Sok Dara 2`, and "Repay W1." if it has `W01`. So is
   `សុខ ដារា` if the list has `Sok Dara`.
6. **One worker who is listed in several ways counts several times.** `Sok Dara`, `Dara Sok` and
   `សុខ ដារា` are accepted as three workers, and establish an issue. Yet the search for identifiers
   takes the first two for one name.
7. **One worker and a document that she hands over establish an issue,** as two kinds of source.
8. **A document can clear what an inspector saw.** One `other_document` of compliance in Cutting
   resolves the padlocked door, without anyone looking at it.
9. **Leaving out a form drops its open issues silently.** Two later visits with no evidence, given
   without January, read `Overall rating: no finding` and `Open issues: 0`.

### What README.md calls proved
One statement went beyond its claims. Each reader's carried rating is proved, but not that the
factory's findings get only the factory's. In a scratch copy, `Standing.for_factory` was made to
fall back on the inspector's carried rating, which shows who spoke. All 125 claims were still
proved, and a test in src/visits.tests caught it. The committed code is right.

## 2027-01-08, second review, of 0e4771e
No new bug. The code hasn't changed since the review above, so its bug is still open. This one
looked where that one didn't, and uses "January" in the same way.

### What was tried
- Remedies that change between visits, issues that are only suspected, an inspection split over two
  forms, an amended form, and a mistyped year.
- The search for identifiers, with each of 6,533 marks, symbols, spaces and controls around `W01`,
  `Sok Dara` and `សុខ ដារា`. It found all but 19, where the mark changed the name's last letter or
  vowel. It found all of 3,000 Khmer names set among other words, in either order. A list of 65 Khmer
  names, many of them one sign apart, was accepted as different workers.
- Invisible characters in printed text, and nulls and wrong shapes in an entry.
- Input from a pipe or a FIFO that stalls for 130 s, and a reader that stalls as long. Closed input
  and output, a limit on file size, `-` given twice, a folder, and odd file names.
- README.md's "layout of your own" from another project, a form written to JSON and parsed again,
  and a history with no forms.
- Other large shapes: 50,000 questions, 20,000 unlisted issues, 3,650 visits and texts of megabytes
  (each under 2 s), and 20,000 Khmer names against 2,000 questions (5 s). The factory's report takes
  1.4 s for 5,000 departments of four workers, and 18 s for 20,000, which no factory has.

Two things were too slight to count. Departments sort by character code, so `Line 10` comes before
`Line 2`, and `Sewing` before `cutting`. And though NOTES.md says that `Missing:` names a department
once, it's named twice if it lacks both an observation and an answer.

### For the owner to decide
These are in addition to the nine above. Each was seen, and follows README.md or NOTES.md, but could
hurt someone. The worst are first.

1. **A later remedy is dropped from both reports, with no warning.** January orders "Unlock the east
   door in Cutting." February observes that door open and another locked in Sewing, and orders
   "Unchain the north door in Sewing." Both reports give only January's action, as overdue, and the
   new one is printed nowhere. Likewise, if January allows 180 days on overtime, and February makes
   it zero tolerance with 0 days, it's still due on 2027-07-04. Should a new action be printed too,
   and an earlier due date win?
2. **A suspected issue vanishes at the next visit, even child labor.** January observes a violation
   of `age` in Sewing, which is suspected and rated "follow up". February has no evidence. With both
   forms, the reports read `Overall rating: no finding` and `Open issues: 0`, and nothing reminds the
   inspector. If a document shows it the next day, on a second form, it's still only suspected,
   though the two on one form would meet the standard. Should the inspector be told of earlier signs?
3. **An amended report gives away a late interview.** Without W15, January's factory report has
   overtime at `8 of 14`. With her added, it has `9 of 15`. A factory that gets both, and knows who
   was interviewed late, has her answer. README.md doesn't warn against sending a second version.
4. **An action can point to a worker whom the counts hide.** "Stop forcing overtime on the Boiler
   room attendant." is printed, just above the rows that pool the boiler room to protect W15, its
   only interviewee. Should the name of a small department stop the report, or bring a warning?
5. **A missing count can show that nearly everyone spoke.** With 15 asked and no other evidence,
   `established, widespread` comes with no count just when 13 or more report it. A factory that knows
   that there's no document or observation can then suspect each of them, and nearly always be right.
6. **Asking more workers elsewhere can undo a whole department's word.** All 8 in Sewing report
   forced overtime: `established, widespread`, and high. With 19 denials from other departments it's
   `suspected, isolated`, since 8 of 27 is under 30%. It then never opens, and item 2 applies.
7. **A mistyped year can resolve a violation.** January observes compliance on exits in Cutting.
   February observes that door locked, but is dated 2026-02-04. The inspector reads
   `Progress: resolved` and `Overall rating: no finding`. Only the `Inspected:` date hints at it,
   since no report lists the visits that it read.
