# Reviews

## 2027-01-08, at 0215fd5

Tried on the built server, with the sample tables unless it says otherwise:
- Odd hyphens, line ends, page ends, accents and invisible characters; odd release bodies and queries;
  and the longest names, with the index read one entry at a time.
- 2,226 random headings against a sort written apart from the program, each `letter`, and searches by
  beginning, mutation and no accents.
- Headings that are edited or deleted after a choice, which found the bug below.
- A stranger, a volunteer, a removed member, 130 members, a repeated request, 150 races of a release with
  a withdrawal and a revision, and a kill and restart.
- Data written by three earlier versions, and 500 issues of 60 articles. There a release took 0.02 s, the
  busiest entry 0.03 s, and a restart 1 s.

### Bug: renaming a heading puts a word that an editor turned down into the index

1. Add the heading `{"name":"Y Bala","kind":"place"}`.
2. In issue 1, write "Afonydd", whose page 1 is `Mae'r afon yn gadael y llyn wrth y bala.` That's a
   lake's outlet, and not the town.
3. Answer its one proposal, "y bala", with `{"headings":[]}`, and release the issue. The index is empty.
4. `PUT /headings/:id` with `{"name":"Bala","kind":"place"}`. It gets 200 without `drop_names`.
5. Release the issue again, with `{"drafts":[]}`.

**The right answer:** the word stays turned down, or is asked about again, and Bala isn't listed. The
article hasn't changed, and an editor refused this heading for this word. NOTES.md says that a word is
indexed "unless an editor turns it down", and even a revised draft doesn't let such a heading back in
unasked. Had step 4 kept "Y Bala" as a form, the program would have asked.

**What it did:** after step 4 the proposal is "bala", `proposed` and accepted, and the issue has 0
questions. Step 5 gets 200, and readers see Bala, in issue 1, with "Afonydd" on page 1. Nothing warns
the editor.

It happens the other way too. Turn down Rhyl in the draft `Cwch o'r enw Y Rhyl.`, even with
`"standing":true`, and rename the heading "Y Rhyl". The release indexes it.

### For the owner to decide

These aren't counted as bugs, and README.md or NOTES.md allows most of them. Each was seen, and could hurt.
- **Part of a broken word can go in unasked.** With the headings Caer and Caergybi, a page that ends
  `i Gaer-\n\n` and a next that begins `gybi` is indexed under Caer alone. So is one that ends `\n\f`, as
  text taken from a PDF may. A blank line means that there's no break, even at a page's bottom.
- **A word that's broken twice is missed.** `Llan-\nfair-\npwll` gives Llanfairpwll no entry and no
  question. Narrow columns make that likely for the longest names.
- **A word that becomes ambiguous keeps its entry.** Release "o Lan" with only Llan, and then add Glan.
  Readers still see Llan, and only that back issue's own list of questions shows the doubt.
- **A release with no body, or with `{}`, publishes drafts that no editor has read,** and readers now see
  their titles as a volunteer wrote them.
- **Correcting a published article forgets its choices.** Turn down "arth", release, withdraw, and add the
  corrected draft. "arth" is `proposed` again, unless the choice was a standing one.
- **A new candidate isn't asked about if it's the only one left.** Choose Llan for "Lan", delete Llan, and
  add Glan. The word is `proposed` for Glan, though NOTES.md says that a new candidate is asked about.
- **A refusal also covers words that the editor wasn't shown.** Turn down Ysgol Bro in "Ysgol Bro Gwaun",
  and correct the heading to Ysgol Bro Gwaun. It stays turned down there, with no question.
- **`mutates: false` loses pages with no warning.** Bala, cited only by "i Fala", went at the next release.
- **A qualifier that's added for a draft shows at once,** and a search finds it.
- **An entry can grow too large to send.** With a heading on 100 pages of 200 articles in each of 150
  issues, `GET /index/:id` got 500. An issue of nothing but `a-` lines, with 100 long names to match, got
  422 after 20 s and stayed unpublished. Both are far from what a paper would print.

Data from the first version (0bd6451) also asks again about an accepted name of two words, such as
Prifysgol Bangor, which holds up that issue's next release. That's safe, but no document says so.

## 2027-01-08, at bb2bb35

A second look at the same code, in places that the first didn't try. **It found no new bug.** The one above
is still open.

Tried on the built server:
- Standing choices after a heading is given a form, renamed, deleted or added again.
- Ordinary text that resembles a name: web addresses, lists, ligatures, footnote marks and compound names.
  Also a 99,999-byte word, 48,000 accents on one letter, and a choice about 25,000 overlapping matches.
- Searches of 25,000 headings of up to 10 words, with nearly 5,000 exceptions (0.16 s at most), and 1,000
  issues of 60 articles that each cite 15 headings (0.04 s for a page of the index).
- Equal names across the pages of a list, and 200 tied articles that were written over four restarts.
- Editors who remove each other at once, a member's name used again, a changed password, and a release
  whose body is cut short.
- A reader straight after each of 200 withdrawals. Timing, where a search for a draft's heading took as
  long as one for no heading.
- Data that's cut short, replaced while in use, reached by a link, or opened by two servers. Choices made
  under 3535278, 43a4ffe and b05e240, and going back to each, which is refused and harms nothing.
- README.md's commands, as written.

### For the owner to decide

Each was seen, and could hurt. The first three follow the rules for standing choices to the letter, so
they aren't counted as bugs. But like the bug above, each indexes words that an editor turned down, with no
question. Whoever fixes that bug should try them too.
- **Adding a form undoes a standing refusal.** With the heading Bala, turn down "bala" with
  `"standing":true`. Release another article that says `wrth y bala`, and the index is empty. Add the form
  "Y Bala". The wording there is now "y bala", so it's `proposed`, and the issue's next release lists Bala.
  Only the place where the choice was made is asked about again.
- **So does deleting a longer rival.** With Bangor and Bangor-is-y-coed, make a standing choice of the
  second alone for "Bangor-is-y-coed", and delete that heading. Other articles with those words go under
  Bangor at their next release. `GET /standing-choices` still shows Bangor as turned down for them.
- **A choice about a deleted heading still shuts out standing choices.** Turn down "arth" for Arth, delete
  Arth, and add it again. Turn down "arth" in another article with `"standing":true`. The first is now
  `proposed`, and is indexed, though the editor has said no twice.
- **Part of a hyphenated name goes in unasked,** if the whole has no heading. "Bangor-is-y-coed" is
  `proposed` for Bangor and for Coed, and "Pen-y-bont" for Pont. So are "www.bangor.ac.uk" for Bangor, and
  an address that ends ".cymru" for Cymru.
- **Some ways to type a name get no entry and no question:** ``Tre`r-ddôl``, `Tre´r-ddôl`, `Pen–y–bont`
  with en dashes, and `Glyndw^r`. `Caer¬` at a line's end, as a scanner may give it, is `proposed` for Caer.
- **A volunteer's save can wipe out an editor's correction to a draft.** `PUT /articles/:id` names no
  revision, so the later save wins. A release that names its drafts does notice.
- **Rule 12's gap for old drafts is real.** Accept "Arth" and revise the draft under 43a4ffe, and upgrade.
  A standing refusal of "Arth" then turns it down there with no question.
- **A data file that loses its end can bring back a withdrawn article.** With the last byte cut off, the
  server started without its last change, a withdrawal, and said so only in its log. And when the data
  folder was swapped for a copy while in use, the next write got 201, but was missing after a restart. A
  write 15 s later got 503. Both are the store's way.
