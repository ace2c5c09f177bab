# Notes

## Open questions about the spec
- **Does an unanswered question hold up the whole issue?** Here it does: an issue can't be released
  until every ambiguous word in it has an editor's choice.
- **Do new headings reach back issues?** Only when an editor releases that issue again. Nothing joins
  the index, or moves within it from one heading to another, without a release.
- **Should the service invent headings?** Here it doesn't. Editors make the headings, and the service
  proposes entries under them.
- **Word by word, or letter by letter?** Word by word, with a hyphen as a space, so Pen-y-bont comes
  before Penarth.

## Rules that must always hold
1. Entries are in the order of the alphabet that the editors supplied, exceptions included.
2. A word that could belong to two headings is indexed under neither until an editor chooses.
3. Nothing that a reader can see gives away an article that isn't published.
4. Every heading in the index has a page to turn to, and every cross-reference leads to such a heading.
5. Withdrawing an article removes what depended on it alone, and nothing that another article supports.
6. A range of pages has every page that was cited, and no other.
7. Only an editor changes what readers see.
