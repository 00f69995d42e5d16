# Notes

## Rules that must always hold
1. A worker counts once on an issue, however often they repeat it.
2. Management's records never erase or weaken a finding. Adding its records of compliance never
   changes an issue's progress, carried rating or due dates.
3. An issue is established only if it meets the inspector's standard, and a sign of a violation is
   never dismissed as unsupported.
4. The factory's version never names an interviewee of any visit.
5. The factory's version gives no count from an earlier visit, and never counts a group of workers
   smaller than the minimum. Nor can such a group's count be had by subtracting an issue's numbers
   from each other.
6. The factory is told the inspector's status, progress, actions and due dates. Any scope or rating
   that it's told is true of the inspector's finding, and a carried rating is true of the worst that
   the inspector has given the issue since it opened.
7. Swapping two workers' answers to a question at any visit changes nothing in the factory's
   version, unless it changes that visit's own rows. Across visits, both have to have answered. With
   one form, it holds even if one of them gave no answer.
8. An established violation stays in both reports until a visit resolves it. So does every action
   ordered at a visit that established it, due no later than any such visit made it. No visit
   resolves it without rechecking each department where it was observed or documented since it
   opened, or without an answer from each department where anyone answered at a visit that
   established it since it opened.
9. While an issue is open, no later visit makes a report's overall rating better than a rating that
   this issue has had in that report since it opened.

## Other rules
- In a name, extra spaces are ignored, punctuation counts as a space, and any script's digits match:
  `W01` and `W០១` are one worker, though `W1` is another.
- These Khmer spellings look the same, and are one name: `ចិន្តា` and `ចិន្ដា`, a syllable's
  signs in any order or doubled, a vowel typed as its two halves, and `សុី` for `ស៊ី`.
- Invisible characters in a name are ignored.
- Evidence has to part and accent a name's Latin words and numbers as the list does, so evidence
  from `SokDara` is refused if only `Sok Dara` is listed.
- Among listed interviewees, a stroke or a ligature counts as an accent: `Đào` clashes with `Dao`,
  and `Læ` with `Lae`.
- The search for identifiers ignores all spacing, punctuation and accents, and errs toward refusing:
  `Isa` clashes with "Is a nurse on duty?", and `11` with question `1.1`. It doesn't look inside a
  longer number or Latin word, so `Dara` isn't found in "Darany". A capital after a small letter
  starts a new word, and another script's digits start a new number.
- A zero-width space counts as a space when an identifier's words are reversed for the search.
- A department that is itself called "All other departments" is always pooled.
- Reports list questions as they were entered, and departments by name. Their own wording is
  English.
- A line break in entered text is printed as a space, and other control characters as `�`.
- An action is blank if it has only spaces, control characters and invisible ones.
- Two actions print the same if they differ only in the spaces and line breaks between or around
  their words, or in which control character is printed as `�`. Any other difference makes them two,
  even a capital letter or a zero-width space.
- A form is refused if one of its remedies would fall due after 9999-12-31, the last date there is.
- `Missing:` comes straight after `Progress:`. It lists the departments that lack an observation,
  and then those that lack an answer. Each list has a department once, in order of name, as an
  earlier visit spelled it.
- If two forms clash, the refusal names the one that was given later. A form's factory is compared
  with that of the first form given, so a blank one after a named one is refused as another factory.
