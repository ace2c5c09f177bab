# Notes

## Open questions about the spec
- **Should a standing refusal reach a name that's broken at its own hyphen?** Here it doesn't, since that's
  another wording. So with Bangor turned down for "Bangor-is-y-coed", and the longer heading deleted, Bangor
  is still `proposed` where "Bangor-is-" ends a line and "y-coed" begins the next.
- **Should a form feed by itself stop a name?** Here it's one line end, so "Prifysgol Bangor" runs over it.
  With another line end beside it, it makes a blank line, which stops the name.

## Rules that must always hold
1. Entries are in the order of the alphabet that the editors supplied, exceptions included.
2. A word that could belong to two headings is indexed under neither until an editor chooses.
3. Nothing that a reader can see gives away an article that isn't published.
4. Every heading in the index has a page to turn to, and every cross-reference leads to such a heading.
5. Withdrawing an article removes what depended on it alone, and nothing that another article supports.
6. A range of pages has every page that was cited, and no other.
7. Only an editor changes what readers see.
8. Part of a broken word is never indexed without an editor's choice, whatever white space lies between
   the parts.
9. A release that names its drafts publishes those, at those revisions, and no others.
10. No edit takes away a name that published pages depend on, unless the editor says to drop it.
11. A standing choice answers only its own wording, and only about headings that its editor was shown.
12. A standing choice never overrides an editor's choice about one place.
13. An issue's list of questions is empty exactly when no question would hold up a release of all its
    drafts.
14. Under a heading, an article is shown with every page on which it's indexed by that heading, and no
    other.
15. Where an issue shows articles, their pages together are exactly the issue's pages for that heading.
16. Where an editor has chosen about words at one place, no change to the headings or the tables indexes
    any of them under a heading that the choice didn't accept, without a new choice.
17. Words that a standing choice turned down for a heading go under it only by another choice.

## Other rules
**Matching**
- The service invents no headings. Editors make them, and it proposes entries under them.
- Case doesn't count in a match, and accents do. A search ignores case and every accent, whether or
  not the alphabet lists it, and takes a variant for its letter. It takes the beginning of a word, or
  the whole of a mutated one.
- Only a name's first word mutates, only once, and by whole letters: Chwilog doesn't begin with c.
- A name may run over spaces, hyphens, apostrophes and the end of a page, where it's cited on both
  pages. Other punctuation has to be the same as the name's, so St. Clears needs a form to match
  St Clears.
- Except at a break, no name runs over a blank line (two line ends on one page with only spaces between),
  even at a page's top or bottom, nor over a page with no words. A form feed counts as one line end.
- Names that overlap are a question too, as Bangor is in Prifysgol Bangor. So is a word that's one
  heading as written and another's mutation.
- A break is a hyphen or soft hyphen straight after a word, then the end of a line or a page, then
  another word. Any white space may lie between, including blank lines, form feeds and whole pages of
  it. A page with none of a name's words isn't cited.
- A break is read both as two words and as one. The joined word can mutate, and can be any word of a
  longer name. A match that begins or ends at a break is always a question, even with one candidate.
- Any other word with one possible heading is indexed, unless a choice turns it down or makes it a question.
- Nothing is proposed or released until both tables have been supplied.

**Choices**
- A choice is about one place in one article. It's refused if the text or the candidates have changed
  since they were listed, and asked again if a new candidate appears. So a word goes under two headings
  only if one choice accepted both, even if a heading is edited later.
- A choice accepts a heading by every name that it has there, so by both a broken word and its part if
  they're two of its names.
- A choice is about all of a proposal's words. If an edit gives one of them a match that the choice has no
  answer for, that's a question, even with one candidate. It's `proposed` only if the choice accepted that
  heading, and no later choice has come between that word and the match that was accepted.
- Changing a draft's pages ends the choices at its places. A heading that was turned down there is then
  always asked about, unless a standing choice turns it down too.
- An open question in any article that a release would index holds up the whole release.
- A published article can get new questions and choices. Its entries stand until the next release.

**Standing choices**
- A wording is all of a proposal's words as written, with any break inside it joined. Capitals, accents
  and mutations count. How an accent was typed doesn't, nor does a soft hyphen or another invisible
  character. What lies between the words is compared as in matching.
- A wording has one standing choice. A newer one replaces it, and has a new id.
- It answers a proposal with its wording, in any article, if its editor was shown every candidate there.
- Wherever an article has its wording, a match that shares a word with that, for a heading that it turned
  down, is never just `proposed`. It's a question until a choice answers it, at that place or by its own
  wording. The wording may begin or end at a break there, but doesn't run over a blank line or page.
- It never answers a proposal that shares a word with one that an editor chose about in this revision.
  That includes the place where it was made, which keeps its answer if the standing choice goes.
- A proposal with a match that begins or ends at a break neither takes one nor makes one.
- It still answers a revised draft. But the proposal is a question if it would accept a heading that a
  choice anywhere in an earlier revision turned down, or turn down one that such a choice accepted.
  Earlier versions didn't record what was accepted when a draft was revised.
- It outlives its article. A deleted heading drops out of its candidates, and with none left it goes.
- Making or deleting one changes no entry until each issue's next release.
- They're listed oldest first, and only to the team.

**An issue's questions**
- The list has every open question in the issue's drafts and published articles, in the issue's order
  and then in reading order. `total` counts them all, whichever page is asked for.
- Answering questions between two pages skips no others. If the draft that a page ended in is revised,
  the next page begins that draft again. A cursor that isn't this list's gives the first page.
- It fails as a list of proposals does, and names the first article at fault. Without the tables it
  fails even for an empty issue, as a release does.

**The index**
- Sorting is word by word, with a hyphen, an apostrophe or any other punctuation as a space. So
  Pen-y-bont comes before Penarth, and Tre'r-ddôl before Tredegar.
- Digits sort before letters, one digit at a time, and characters that the alphabet lacks come last.
  Equal names go by their qualifiers.
- An exception for a whole word beats one for a beginning, and a longer beginning beats a shorter.
- Pages fold within an issue, across its articles, and two in a row are already a range.
- A "see" line is shown while a published article is indexed by that name, even if it was then the
  heading's own name or a form. A "see also" is shown only while both headings have pages.
- A new alphabet, and an edit to a listed heading, show at once. So a letter, a qualifier or a
  "see also" that's added for the sake of a draft can hint at it. An issue's new title shows at its
  next release.
- A heading whose name was dropped keeps an issue's pages until its next release, which matches them
  afresh. A deleted heading loses them at once, and needs no `drop_names`.
- A name is in use if a published article was indexed by it at its issue's last release. Names are
  compared as in matching, and may move between a heading's name, forms and "see" names.
- An edit to `mutates: false` isn't refused, nor is a smaller mutation table. The editor means those
  matches to go.
- Early versions recorded only the "see" names that an article used. Until its issue is released again,
  such an article holds those, or if it used none, every name of the heading.
- A new heading reaches a back issue only when an editor releases that issue again. Until then, a word
  that it makes ambiguous there keeps its entry.
- Readers are never sent an article's text. They get its title only from `GET /index/:id`, under a heading
  that it's indexed by, and not once it's withdrawn.
- An issue's articles go there by their lowest page for the heading, and then in the issue's order. Two
  with the same title are two items.
- An issue that was last released before titles were shown has no articles there until its next release,
  even one that publishes no draft.

**The team**
- Every member can read every article. A volunteer can change only their own drafts.
- A published article can't be edited. To correct one, withdraw it, add a new draft to the issue, and
  release the issue again.
- A draft's revision goes up by one when its title or its pages change. For choices, proposals and pages of
  questions, only a change to its pages counts as revising it.
- A draft that a release leaves out doesn't hold it up. `drafts_changed` comes before `open_questions`,
  and each names the first article at fault, as a release's `too_many_matches` does.
- A release whose body can't be read gets 400, as for `"drafts": null` or an unknown field, so that a
  slip never publishes every draft.
- A title or a name that was saved with a control character stays, but an edit that sends it back is
  refused like any other.
- An editor can remove any member but themselves. The member's articles stay.

**Limits**
- An article has up to 100 pages, 100,000 bytes of text and 25,000 matches. An issue has up to 200
  articles and 500,000 bytes, counting withdrawn ones until they're deleted.
- There can be 25,000 headings and "see" names in all, of up to 100 characters. A heading has up to 20
  each of forms, "see" names and "see also" references.
- The alphabet has up to 200 letters of up to 4 characters, 500 variants and 5,000 exceptions. There
  can be 100 mutations.
- There can be 25,000 standing choices, of 30,000,000 bytes in all. One can be replaced at the limit.
