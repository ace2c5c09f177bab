# Reviews

## 2027-01-08, at 0215fd5

Tried on the built server, with the sample tables unless it says otherwise:
- Odd hyphens, line ends, page ends, accents and invisible characters; odd release bodies and queries;
  and the longest names, with the index read one entry at a time.
- 2,226 random headings against a sort written apart from the program, each `letter`, and searches by
  beginning, mutation and no accents.
- Headings that are edited or deleted after a choice, which found the bug below.
- A stranger, a volunteer, a removed member, 130 members, a repeated request, 150 races of a release with
  a withdrawal and a revision, and a kill and restart.
- Data written by three earlier versions, and 500 issues of 60 articles. There a release took 0.02 s, the
  busiest entry 0.03 s, and a restart 1 s.

### Bug: renaming a heading puts a word that an editor turned down into the index

1. Add the heading `{"name":"Y Bala","kind":"place"}`.
2. In issue 1, write "Afonydd", whose page 1 is `Mae'r afon yn gadael y llyn wrth y bala.` That's a
   lake's outlet, and not the town.
3. Answer its one proposal, "y bala", with `{"headings":[]}`, and release the issue. The index is empty.
4. `PUT /headings/:id` with `{"name":"Bala","kind":"place"}`. It gets 200 without `drop_names`.
5. Release the issue again, with `{"drafts":[]}`.

**The right answer:** the word stays turned down, or is asked about again, and Bala isn't listed. The
article hasn't changed, and an editor refused this heading for this word. NOTES.md says that a word is
indexed "unless an editor turns it down", and even a revised draft doesn't let such a heading back in
unasked. Had step 4 kept "Y Bala" as a form, the program would have asked.

**What it did:** after step 4 the proposal is "bala", `proposed` and accepted, and the issue has 0
questions. Step 5 gets 200, and readers see Bala, in issue 1, with "Afonydd" on page 1. Nothing warns
the editor.

It happens the other way too. Turn down Rhyl in the draft `Cwch o'r enw Y Rhyl.`, even with
`"standing":true`, and rename the heading "Y Rhyl". The release indexes it.

### For the owner to decide

These aren't counted as bugs, and README.md or NOTES.md allows most of them. Each was seen, and could hurt.
- **Part of a broken word can go in unasked.** With the headings Caer and Caergybi, a page that ends
  `i Gaer-\n\n` and a next that begins `gybi` is indexed under Caer alone. So is one that ends `\n\f`, as
  text taken from a PDF may. A blank line means that there's no break, even at a page's bottom.
- **A word that's broken twice is missed.** `Llan-\nfair-\npwll` gives Llanfairpwll no entry and no
  question. Narrow columns make that likely for the longest names.
- **A word that becomes ambiguous keeps its entry.** Release "o Lan" with only Llan, and then add Glan.
  Readers still see Llan, and only that back issue's own list of questions shows the doubt.
- **A release with no body, or with `{}`, publishes drafts that no editor has read,** and readers now see
  their titles as a volunteer wrote them.
- **Correcting a published article forgets its choices.** Turn down "arth", release, withdraw, and add the
  corrected draft. "arth" is `proposed` again, unless the choice was a standing one.
- **A new candidate isn't asked about if it's the only one left.** Choose Llan for "Lan", delete Llan, and
  add Glan. The word is `proposed` for Glan, though NOTES.md says that a new candidate is asked about.
- **A refusal also covers words that the editor wasn't shown.** Turn down Ysgol Bro in "Ysgol Bro Gwaun",
  and correct the heading to Ysgol Bro Gwaun. It stays turned down there, with no question.
- **`mutates: false` loses pages with no warning.** Bala, cited only by "i Fala", went at the next release.
- **A qualifier that's added for a draft shows at once,** and a search finds it.
- **An entry can grow too large to send.** With a heading on 100 pages of 200 articles in each of 150
  issues, `GET /index/:id` got 500. An issue of nothing but `a-` lines, with 100 long names to match, got
  422 after 20 s and stayed unpublished. Both are far from what a paper would print.

Data from the first version (0bd6451) also asks again about an accepted name of two words, such as
Prifysgol Bangor, which holds up that issue's next release. That's safe, but no document says so.
