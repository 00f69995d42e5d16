# Reviews

## 2027-01-08, of 4640c0b
One small bug, and none in the findings, the ratings or what is carried between visits. Below,
"January" is examples/lotus.json, and a later visit is that form with only the evidence given.

### What was tried
- Both reports on 5,000 random histories of 1 to 6 visits, in any order, against a separate model
  written from README.md. Every status, rating, progress, due date, total and row agreed.
- Damaged and odd JSON: repeated keys, misspelled fields, a byte order mark, UTF-16, a file cut
  short, two forms in one file, and dates and numbers at their limits.
- About 50 ways to write an identifier in a question, in Khmer, English and other scripts, and
  control characters in printed text.
- One form given twice or through a link, a report piped back in, and a full disk.
- The library from another project, with forms built in code.
- A million entries in one form (5 s), and 1.8 million over 60 visits (8 s).

### Bug
1. **A blank factory name is accepted (small).**
   - Input: January with `"factory": ""`, `"  "` or `"***"`.
   - Right answer: a refusal with exit code 1, as for a blank department. NOTES.md says "A name
     needs a letter or a digit", and README.md calls this field the factory's name.
   - What it did: exit code 0, and a report headed `Factory: ` or `Factory: ***`. Such names also
     pass as one factory. With January named `""`, a February form named `"???"` that observes
     compliance on exits in Cutting gave January's locked exit `Progress: resolved`.

### For the owner to decide
Each of these was seen, and follows README.md or NOTES.md, but could hurt someone. The worst are
first.

1. **The factory can tell that a worker spoke, with no warning to the inspector.** Its own record
   shows the overtime violation, and only W15 is asked. It reads `established` if she reports it,
   and `suspected` if she doesn't. Likewise, if only three workers are asked and the standard needs
   three, `established` shows that all of them spoke. Should the inspector be warned?
2. **An issue can be resolved without going back to those who reported it.** W09 and W10 (Cutting)
   and W15 (Boiler room) establish forced overtime. In February three Sewing workers deny it: it's
   `resolved`, and the overall rating is "no finding". January's 9 of 15 is also resolved by asking
   just W06, W07 and W12, who denied it then too. Going by who spoke would give them away, but a
   recheck could need more workers, or every department that was asked.
3. **A violation that was seen while an issue was open needn't be rechecked.** After January's
   locked exit in Cutting, February observes one in Sewing, under the form's general standard, so
   it's only suspected. March observes compliance in Cutting alone, and exits is `resolved`.
4. **A question id that is reused closes the old issue.** February words `exits` as "Are exit signs
   lit?", makes it minor, and observes compliance in Cutting. The locked exit is `resolved`, and
   neither report says that the question changed. A renumbered checklist would do this.
5. **Some ways of naming a worker reach the factory.** "Pay Sok Dara" is printed if the list has
   `Ms Sok Dara`, `Sok Dara (Sewing)` or `Sok Dara 2`, and "Repay W1." if it has `W01`. So is
   `សុខ ដារា` if the list has `Sok Dara`.
6. **One worker who is listed in several ways counts several times.** `Sok Dara`, `Dara Sok` and
   `សុខ ដារា` are accepted as three workers, and establish an issue. Yet the search for identifiers
   takes the first two for one name.
7. **One worker and a document that she hands over establish an issue,** as two kinds of source.
8. **A document can clear what an inspector saw.** One `other_document` of compliance in Cutting
   resolves the padlocked door, without anyone looking at it.
9. **Leaving out a form drops its open issues silently.** Two later visits with no evidence, given
   without January, read `Overall rating: no finding` and `Open issues: 0`.

### What README.md calls proved
One statement went beyond its claims. Each reader's carried rating is proved, but not that the
factory's findings get only the factory's. In a scratch copy, `Standing.for_factory` was made to
fall back on the inspector's carried rating, which shows who spoke. All 125 claims were still
proved, and a test in src/visits.tests caught it. The committed code is right.
