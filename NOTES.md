# Notes

## Rules that must always hold
1. Entries are in the order of the alphabet that the editors supplied, exceptions included.
2. A word that could belong to two headings is indexed under neither until an editor chooses.
3. Nothing that a reader can see gives away an article that isn't published.
4. Every heading in the index has a page to turn to, and every cross-reference leads to such a heading.
5. Withdrawing an article removes what depended on it alone, and nothing that another article supports.
6. A range of pages has every page that was cited, and no other.
7. Only an editor changes what readers see.
8. Part of a broken word is never indexed without an editor's choice, whatever white space lies between
   the parts.
9. A release that names its drafts publishes those, at those revisions, and no others.
10. No edit takes away a name that published pages depend on, unless the editor says to drop it.
11. A standing choice answers only its own wording, and only about headings that its editor was shown.
12. An editor's choice about words at one place holds. No standing choice overrides it, and no change to
    the headings or the tables indexes any of those words under a heading that it didn't accept, without
    a new choice.
13. An issue's list of questions is empty exactly when no question would hold up a release of all its
    drafts.
14. Where an issue shows articles under a heading, each has every page on which it's indexed by that
    heading and no other, and together they have exactly the issue's pages for it.
15. Words that a standing choice turned down for a heading go under it only by another choice.

## Other rules
These are the ones that neither SPEC.md nor README.md gives.

**Matching**
- Case doesn't count in a match, and accents do. A search ignores case and every accent, whether or
  not the alphabet lists it, and takes a variant for its letter. It takes the beginning of a word, or
  the whole of a mutated one.
- Only a name's first word mutates, only once, and by whole letters: Chwilog doesn't begin with c.
- A name may run over spaces, hyphens, apostrophes and the end of a page. Other punctuation has to be the
  same as the name's, so St. Clears needs a form to match St Clears.
- A name is cited on each page that has one of its words, and on no page between.
- Except at a break, no name runs over a blank line (two line ends on one page with only spaces between),
  even at a page's top or bottom, nor over a page with no words. A form feed by itself is one line end.
- Names that overlap are a question, as Bangor is in Prifysgol Bangor. So is a word that's one heading as
  written and another's mutation.
- A break's hyphen may be a soft one, and comes straight after its word. The joined word can mutate, and
  can be any word of a longer name.
- Until both tables have been supplied, a release and a list of proposals or questions fail, even for an
  empty issue.

**Choices about one place**
- A choice is refused if the text or the candidates have changed since they were listed, and is asked for
  again if a new candidate appears. So a word goes under two headings only if one choice accepted both.
- A choice accepts a heading by every name that it has there, so by both a broken word and its part if
  they're two of its names.
- If an edit gives a choice's word a match that the choice has no answer for, that's `proposed` only if the
  choice accepted the heading, and no later choice has come between that word and the accepted match.
- Changing a draft's pages ends the choices at its places. A heading that was turned down there is then
  always asked about, unless a standing choice turns it down too.
- A published article can get new questions and choices. Its entries stand until the next release.

**Standing choices**
- How an accent was typed doesn't count in a wording, nor does a soft hyphen or another invisible
  character. What lies between its words is compared as in matching.
- A wording that was turned down counts even where it begins or ends at a break, but doesn't run over a
  blank line or an empty page.
- A standing choice never answers a proposal that shares a word with one that an editor chose about in this
  revision. That includes the place where it was made, which keeps its answer if the standing choice goes.
- In a revised draft, it reverses an earlier choice if it accepts a heading that a choice anywhere in an
  earlier revision turned down, or turns down one that such a choice accepted.
- It outlives its article. A deleted heading drops out of its candidates, and with none left it goes.
- They're listed oldest first, and one that replaces another has a new id.

**An issue's questions**
- They're in the issue's order, and then in reading order. `total` counts them all, whichever page is asked
  for.
- Answering questions between two pages skips no others. If the draft that a page ended in is revised,
  the next page begins that draft again. A cursor that isn't this list's gives the first page.
- The list fails as a list of proposals does, and names the first article at fault.

**The index**
- Sorting is word by word, with a hyphen, an apostrophe or any other punctuation as a space. So
  Pen-y-bont comes before Penarth, and Tre'r-ddôl before Tredegar.
- Digits sort before letters, one digit at a time, and characters that the alphabet lacks come last.
  Equal names go by their qualifiers.
- An exception for a whole word beats one for a beginning, and a longer beginning beats a shorter.
- Pages fold within an issue, across its articles, and two in a row are already a range.
- A "see" line is shown while a published article is indexed by that name, even if it was then the
  heading's own name or a form. A "see also" is shown only while both headings have pages.
- A new alphabet, and an edit to a listed heading, show at once. So a letter, a qualifier or a
  "see also" that's added for the sake of a draft can hint at it. An issue's new title shows at its
  next release.
- A deleted heading loses its pages at once, and needs no `drop_names`.
- A name is in use if a published article was indexed by it at its issue's last release. Names are
  compared as in matching, and may move between a heading's name, forms and "see" names.
- A new heading reaches a back issue only when an editor releases that issue again.
- Readers are never sent an article's text. Two articles with the same title are two items in an entry.

**The team**
- Every member can read every article.
- A draft's revision goes up by one at a time. For choices, proposals and pages of questions, only a change
  to its pages counts as revising it.
- `drafts_changed` comes before `open_questions`, and each names the first article at fault, as a release's
  `too_many_matches` does.
- A release whose body can't be read gets 400, as for `"drafts": null` or an unknown field, so that a
  slip never publishes every draft.
- An edit that sends back a title or a name that was saved with a control character is refused like any
  other.
- An editor can remove any member but themselves. The member's articles stay.

**Limits**
- An article has up to 100 pages, 100,000 bytes of text and 25,000 matches. An issue has up to 200
  articles and 500,000 bytes, counting withdrawn ones until they're deleted.
- There can be 25,000 headings and "see" names in all, of up to 100 characters. A heading has up to 20
  each of forms, "see" names and "see also" references.
- The alphabet has up to 200 letters of up to 4 characters, 500 variants and 5,000 exceptions. There
  can be 100 mutations.
- A standing choice can still be replaced when there are as many as there can be.
