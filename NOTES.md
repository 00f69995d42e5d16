# Notes

## Open questions for the owner
1. **Should a name of three words be searched for with just its first word moved?** Today only the
   whole reverse order is. With `Sok Chan Dara` listed, "Dara Chan Sok" stops the factory's report,
   but "Chan Dara Sok" gets through. So does "Dara Sok" if the list has `Sok-Dara` or `SokDara`.
2. **Should "widespread" be withheld where it shows that everyone asked spoke?** Today the factory
   is told it whenever enough workers agree. If five were asked and the standard needs five, a
   factory that knows the standard, and that nothing else was found, can tell that all five
   reported, though it's shown no count. "Established" can show the same.

## Rules that must always hold
1. A worker counts once on an issue, however often they repeat it.
2. Management's records never erase or weaken a finding.
3. An issue is established only if it meets the inspector's standard, and a sign of a violation is
   never dismissed as unsupported.
4. The factory's version never names an interviewee.
5. The factory's version never counts a group of workers smaller than the minimum, and no such
   count can be had by subtracting an issue's numbers from each other.
6. The factory is told the inspector's status. Any scope or rating that it's told is true of the
   inspector's finding.
7. Swapping two workers' answers to a question changes nothing in the factory's version, unless it
   changes the printed rows.

## Other rules
- No document or observation of compliance lowers a finding, whatever backs it. The inspector sees
  the conflict.
- A pay slip is a document, whoever hands it over.
- A worker who both reports and denies a violation counts as reporting it. The inspector is told.
- Names match whatever their case, extra spaces or digits, and punctuation counts as a space:
  `W-01`, `w01` and `W០១` are one worker, though `W1` is another.
- These Khmer spellings look the same, and are one name: `ចិន្តា` and `ចិន្ដា`, a syllable's
  signs in any order or doubled, a vowel typed as its two halves, and `សុី` for `ស៊ី`.
- A name needs a letter or a digit. Invisible characters in it are ignored.
- Evidence has to part and accent a name's Latin words and numbers as the list does, so evidence
  from `SokDara` is refused if only `Sok Dara` is listed.
- Among listed interviewees, a stroke or a ligature counts as an accent: `Đào` clashes with `Dao`,
  and `Læ` with `Lae`. Departments and questions may differ by just a space or an accent.
- The search for identifiers ignores all spacing, punctuation and accents, and errs toward refusing:
  `Isa` clashes with "Is a nurse on duty?", and `11` with question `1.1`. It doesn't look inside a
  longer number or Latin word, so `Dara` isn't found in "Darany". A capital after a small letter
  starts a new word, and another script's digits start a new number.
- A zero-width space counts as a space when an identifier's words are reversed for the search.
- An unknown field, a name that's listed twice, or evidence with an unlisted name is refused.
- A worker belongs to one department, and an interview counts toward that department.
- A document that covers several departments has to be entered once for each.
- A question with no evidence is unsupported. Only the inspector is told that none was entered.
- A suspected issue has a scope too, which the factory is told on the same terms. Its rating
  ranks below that of any established violation.
- A department is small, on a question, if fewer than twice the minimum answered it there.
- A department that is itself called "All other departments" is always pooled.
- Reports list questions as they were entered, and departments by name. Their own wording is English.
- A line break in entered text is printed as a space, and other control characters as `�`.
