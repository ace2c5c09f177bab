# A Welsh paper's growing index

This is an HTTP service that publishes a community paper's cumulative index of places and subjects.
Welsh words can change their first letter, so that Caerdydd is written "Gaerdydd" or "Nghaerdydd", and
pairs such as "ll" sort as one letter. The service knows both things from tables that the editors supply.

## How it works

1. Editors supply the alphabet, the table of *mutations* (those changes of first letter), and the
   *headings* that the index may have. The service invents no headings.
2. Volunteers write each article as a *draft* in an issue.
3. The service looks for the headings in the draft. A *match* is a place where its words could be a
   heading, and matches that overlap make one *proposal*. The headings in a proposal are its *candidates*.
4. A proposal with one candidate is usually `proposed`, which means that it goes into the index unless an
   editor turns it down. One that's in doubt is a `question`, as "Lan" is if it could be Llan or Glan.
5. An editor answers a proposal with a *choice* of which candidates to accept, and it's then `decided`. A
   choice is about that one place. The editor can also make it a *standing choice*, which answers the same
   words, or *wording*, wherever they come up. Turning a heading down in that way is a *standing refusal*.
6. An editor *releases* the issue, which publishes its drafts and adds them to the index. An open question
   in any article that it would index holds up the whole release. Anyone can read and search the index.
7. An editor can *withdraw* an article, which removes the entries that depended on it alone.

## Run it

    stet build
    EDITOR_NAME=eleri EDITOR_PASSWORD='cyfrinair eleri' tmp/main

Those two settings make the first editor. The server listens on `HOST`:`PORT` (127.0.0.1:8080), and keeps
its data in the folder `DATA` (data). Leave it running, and open bash in this folder in another terminal.
These commands need curl 7.82 or later and python3. They index one article, and search for it.

    field() { python3 -c "import json, sys; print(json.load(sys.stdin)$1)"; }
    api() { curl -s -X "$1" "127.0.0.1:8080$2" -H "Authorization: Bearer $TOKEN" ${3:+--json "$3"}; }
    TOKEN=$(curl -s 127.0.0.1:8080/login --json '{"name":"eleri","password":"cyfrinair eleri"}' | field '["token"]')

    api PUT /alphabet @tables/alphabet.json
    api PUT /mutations @tables/mutations.json
    api POST /headings '{"name":"Caerdydd","kind":"place"}'
    api POST /headings '{"name":"Glan","kind":"place"}'
    LLAN=$(api POST /headings '{"name":"Llan","kind":"place"}' | field '["id"]')

    api PUT /issues/412 '{"title":"Ionawr 2027"}'
    ARTICLE=$(api POST /issues/412/articles '{"title":"Taith y côr","pages":[
      {"number":3,"text":"Aeth y côr o Lan i Gaerdydd."},
      {"number":4,"text":"Cafwyd croeso yng Nghaerdydd."}]}' | field '["id"]')

    # "Lan" could be Llan or Glan, so the release is refused until an editor says which.
    DRAFTS="{\"drafts\":[{\"id\":\"$ARTICLE\",\"revision\":1}]}"
    api POST /issues/412/release "$DRAFTS"
    QUESTION=$(api GET /articles/$ARTICLE/proposals | field '["proposals"][0]["id"]')
    api PUT /articles/$ARTICLE/proposals/$QUESTION "{\"headings\":[\"$LLAN\"]}"
    api POST /issues/412/release "$DRAFTS"

    curl -s '127.0.0.1:8080/index?q=Nghaerdydd'    # Caerdydd, in issue 412, on pages 3–4

A reader gets from a search to the titles of the articles by the entry's `id`:

    HEADING=$(curl -s '127.0.0.1:8080/index?q=Nghaerdydd' | field '["entries"][0]["id"]')
    curl -s 127.0.0.1:8080/index/$HEADING | field '["issues"][0]["articles"]'    # Taith y côr, on 3–4

An editor can clear an issue's questions from one list, and answer each wording only once:

    api PUT /issues/413 '{"title":"Chwefror 2027"}'
    api POST /issues/413/articles '{"title":"Ffair","pages":[{"number":1,"text":"O Lan i Lan."}]}'
    api POST /issues/413/articles '{"title":"Oedfa","pages":[{"number":2,"text":"Daeth o Lan."}]}'
    api GET /issues/413/questions | field '["total"]'    # 3

    FIRST=$(api GET '/issues/413/questions?limit=1')
    ARTICLE=$(echo "$FIRST" | field '["questions"][0]["article"]["id"]')
    QUESTION=$(echo "$FIRST" | field '["questions"][0]["id"]')
    api PUT /articles/$ARTICLE/proposals/$QUESTION "{\"headings\":[\"$LLAN\"],\"standing\":true}"

    api GET /issues/413/questions | field '["total"]'    # 0
    api POST /issues/413/release
    api GET /standing-choices    # "Lan" is Llan and not Glan, in later issues too

## Routes

| Who | Route | What it takes or does |
|-|-|-|
| Anyone | `GET /index` | The index, in order. Narrow it by `q` (words), `letter` (such as `ll`) or `kind` |
| | `GET /index/:id` | One heading's entry, with each issue's `articles` |
| | `POST /login` | `name`, `password`. Returns a bearer `token` |
| Volunteers | `GET /alphabet`, `/mutations`, `/headings`, `/headings/:id`, `/issues`, `/issues/:number`, `/articles/:id` | |
| | `POST /issues/:number/articles`, `PUT /articles/:id` | A draft: `title`, and `pages` of `number` and `text`, in reading order |
| | `DELETE /articles/:id` | Deletes a draft. An editor can delete a withdrawn article too |
| | `GET /articles/:id/proposals` | What was found, each `proposed`, a `question` or `decided` |
| | `GET /issues/:number/questions` | `total`, and the open `questions` in its drafts and published articles, each with its `article` |
| | `GET /standing-choices` | `choices`, each with `id`, `words` and `candidates` |
| | `POST /password`, `POST /logout` | The first takes `password` and `new_password` |
| Editors | `PUT /alphabet`, `PUT /mutations` | See below |
| | `POST /headings`, `PUT` and `DELETE /headings/:id` | See below |
| | `PUT /articles/:id/proposals/:proposal` | `headings`: the ids of the candidates to accept, which may be none or several. `standing: true` also makes it a standing choice |
| | `DELETE /standing-choices/:id` | The proposals that it answered lose that answer |
| | `PUT /issues/:number` | `title` |
| | `POST /issues/:number/release` | Publishes drafts, and indexes all its published articles afresh. See below |
| | `POST /articles/:id/withdraw` | Final, for a draft or a published article |
| | `GET` and `POST /members`, `DELETE /members/:id` | `name`, `password`, and a `role` of `volunteer` or `editor` |

Editors are volunteers too. The lists of entries, headings, issues, questions and standing choices take
`limit` and `cursor`, and give `next` if there's more. An error has a code in `error`, and a `message`.

A title, and a heading's name, qualifier, forms and "see" names, can't have the control characters
U+0000–U+001F, U+007F–U+009F, U+2028–U+202E or U+2066–U+2069. The answer is 400 `bad_request`, with a
`field` such as `forms[0]`. A page's text may have them, and what's already saved stays.

## Tables and headings

**The alphabet** has `letters` in order, `variants` that sort as one of them (`"ŵ": "w"`), and
`exceptions`, where a bar divides what looks like a pair. `ban|gor` is about that word, and `llan|g*`
is about every word that begins so. **A mutation** has a `name`, and says that the first letter `from`
may be written `to`, which may be empty. tables/ has a sample of each, for editors to build on.

**A heading** has a `name` and a `kind` (`place` or `subject`), and may have:
- `qualifier`, to tell it from another of that name
- `forms`, such as plurals, which are matched and never shown
- `see_from`, other names, which are matched and get a "see" line
- `see_also`, the ids of related headings
- `mutates: false`, if its first letter never changes

An edit that takes away a name by which a published article is indexed gets 409 `name_in_use`, with
`names` such as `[{"name":"Bala","issues":[7]}]`. Keep the name as a form or a "see" name, or add
`"drop_names": true` to the edit. The pages that depend on it then go at each issue's next release.

An edit to `mutates: false` is never refused, and nor is a smaller mutation table. Pages that have only
a mutated name that no longer matches, such as "i Fala", go at their issue's next release.

## Entries and releases

**An entry's articles** each have a `title`, and their own `pages` and `ranges` for that heading. They go
by their lowest such page, and then in the issue's order. `GET /index` leaves them out, and a search
doesn't look in titles. A "see" line has its heading's id in `see.id`.

**A release** may take `drafts`, each with the `id` and `revision` that `GET /issues/:number` gave. It
publishes exactly those, so an empty list publishes none. If one isn't now a draft of that issue at that
revision, the answer is 409 `drafts_changed`, with the article in `field`. Without `drafts`, it
publishes every draft that the issue has by then, seen or not. A draft's revision goes up when its title
or its pages change, since readers see the title.

## Broken words and choices

**A break** is a hyphen at the end of a line or a page. The word is read both whole and in its two parts,
and a match that begins or ends at the break is always a question. Any white space may lie between the
parts, such as blank lines, a form feed or an empty page. A word is joined over one break at most, so
Llanfairpwll isn't found if it's spread over three lines.

**A choice about one place** holds for its words, whatever becomes of the headings and the tables. If they
come to match a heading in a way that it didn't accept, as when Y Bala was turned down and is renamed
Bala, they're a question again, even with one candidate.

**A standing choice** answers every proposal with the same wording, in any article, so long as its
editor was shown all the candidates there. Such a proposal is `decided`, and has the choice's id in
`standing_choice`. Capitals, accents and mutations count, so "arth" isn't "Arth".
- Every break in a wording is joined, even at a name's own hyphen. So "Pen-y-" at a line's end, followed
  by "bont", isn't the wording "Pen-y-bont", and a standing choice about one doesn't answer the other.
  Nor does a standing refusal of one reach the other.
- A choice about one place always comes first. After a draft's pages change, a standing choice that
  would reverse an earlier choice in that draft gives a question instead.
- A match that shares a word with its wording, for a heading that it turned down, is never just
  `proposed`. So with "bala" turned down for Bala, "y bala" is a question for the form "Y Bala", until
  that's answered at its place or by its own wording.
- It never answers for part of a broken word, and making one there gets 409 `broken_word`.
- A wording has one, and a newer one replaces it. Entries change only at each issue's next release.
- There can be 25,000, of 30,000,000 bytes in all. Each counts about twice its words, and 24 bytes for
  each candidate. Past either limit, the answer is 409 `too_many_standing_choices`, and nothing changes.

## Limits that a paper will meet

- **The later of two saves of a draft wins.** A save doesn't say which revision it began from, so a
  volunteer's can wipe out an editor's correction with no warning. A release that names its drafts does
  notice that one has changed.
- **Correcting a published article forgets the choices at its places.** A published article can't be
  edited, so an editor withdraws it, adds the corrected text as a new draft, and releases the issue again.
  A word that was turned down in the old article is then `proposed` again, unless a standing choice
  answers it.
- **Part of a hyphenated name or a web address is `proposed` if the whole has no heading,** as "bont" in
  "Pen-y-bont" is for Pont, and "bangor" in "www.bangor.ac.uk" is for Bangor. An editor can turn it down
  at that place, by answering with no headings. If it comes up often, they can add a heading for the
  whole, which makes it a question, and answer that with a standing choice. A standing refusal of the part
  alone would turn down every "bont".
- **Spellings such as "Glyndw^r", and en dashes for hyphens, aren't found,** so they get no entry and no
  question. An editor can correct the draft, or add that spelling to the heading's `forms`. A form reaches
  a published article when its issue is released again.

## How sure it is

The compiler proves the heart of each rule in NOTES.md, for every input:
- Each name of a heading that an article's words spell is found, and a word that could be two headings is
  indexed only as an editor chose.
- The index cites only published articles, has no empty entry, and is changed only by editors.
- Ranges have exactly the cited pages, and a withdrawal takes only what depended on that article.
- Names get sort keys in the order of the supplied alphabet.

The work around that is only tested. That includes dividing text into words and letters, finding breaks and
standing refusals, searching, signing in, and what most routes pass on and send back. It's also only
tested that a good table or article is accepted, and that a release saves the entries that were worked out
for it. The proofs are about calls that return, and take the store's word for what its tables and indexes
do. To run all the checks, use `stet prove --thorough` and then `stet test --thorough --scripts`.

### Rule by rule

The numbers are those of the rules in NOTES.md. A *citation* is one article's pages for one heading, and a
*line* of the index is a heading's entry or a "see" line.

**1. Order** (src/alphabet_order.stet)
- **Proved.** Each letter has its place in the supplied table, and each variant has its letter's. Of two
  lines, the one whose name comes first, word by word and letter by letter, gets the lesser sort key.
  Equal names go by their qualifiers. A new alphabet leaves no line with an old key for its name.
- **Only tested.** A name is divided rightly into words and letters, which is where exceptions apply. Other
  changes use the saved alphabet. Entries and "see also" lists are sent in their keys' order.

**2. Ambiguous words** (src/occurrences.stet, `Scan.accepted` in src/scans.stet)
- **Proved.** Each of a heading's names, forms and "see" names is found wherever an article spells it, as
  written or under a mutation in the table, with no blank line or empty page inside but at a break.
- **Proved.** If a word could belong to two headings, it's indexed only as an editor chose, either at that
  place or by a standing choice that knew of both. A match is left out only if an editor turned it down.
- **Proved.** A choice is recorded as it was given. It cancels any earlier choice that gave its words to a
  heading that it doesn't accept.
- **Proved.** An article doesn't wait once every match is decided. Nor does a new one, unless two headings'
  matches share a word, a match begins or ends at a break, or rule 15 asks about it.
- **Only tested.** Text is divided rightly into words, their case is ignored, and their first letters are
  found. Blank lines and empty pages are found, and no name runs over one. Nothing else is matched. The
  routes save the choices.
- **Not covered.** A word that becomes ambiguous after its issue's release keeps its entry until the next.

**3. Unpublished articles** (src/reader_replies.stet, src/state.stet, src/state_rules.stet)
- **Proved for every route.** The index cites only published articles, and each article's title there is a
  published article's own. Each line has such a citation behind it, and a "see" line has one with its name.
- **Proved for every route.** Writing, revising, deleting or withdrawing a draft, or making a choice, changes
  neither the index nor the tables. Nor does changing a standing choice, unless one of its headings has
  been deleted.
- **Proved.** Given the index and the two tables, `GET /index` and `GET /index/:id` make the same reply or
  error whatever articles, choices, headings and issues the team has.
- **Only tested.** A "see" line prints the name that the article used. The whole server sends a reader the
  same bytes with and without a draft, a heading or a name that was added for one, or a withdrawn article.
- **Not covered.** Timing may give something away. So may what an editor puts in the tables, or in a listed
  heading's name, qualifier or "see also" list.

**4. Empty entries** (`State.is_sound` in src/state.stet, src/entries.stet)
- **Proved for every route.** A heading is listed exactly if it's cited, and every citation has a page.
- **Proved.** Each entry, "see" and "see also" in a reply names a listed heading.
- **Only tested.** A list or a search leaves out no entry or reference that belongs in it, whatever its
  accents.

**5. Withdrawal** (`withdraw` in src/publishing.stet)
- **Proved.** A withdrawal fails only if there's no such article. The article's citations and title go, and
  every other article's stay as they were. A heading or a "see" line stays exactly if one of those supports
  it. No route makes a withdrawn article a draft or published again.
- **Proved.** A citation has every name that its accepted matches call the heading by, and no other. So it
  supports a "see" line for any of them, even one that only becomes a "see" name later.

**6. Pages** (src/page_ranges.stet, src/entries.stet)
- **Proved.** An article's citations have the pages of its accepted matches and no others, and an entry's
  ranges have the cited pages of each issue and no others. Folding gives ranges in order, with no two
  that could be joined.
- **Only tested.** Each word is put on the right page, and ranges are printed rightly.

**7. Editors** (src/state_rules.stet)
- **Proved for every route.** Only an editor changes the index, the tables, the headings or the issues, or
  makes a choice, or changes a standing one. A volunteer adds, deletes or retitles only their own drafts,
  and changes no article's status. Only a draft's text ever changes.
- **Only tested.** A volunteer can't change the text of someone else's draft, or clear the choices in
  someone else's article. The route that revises a draft checks that, but no rule covers every route.
- **Only tested.** Signing in works, and only editors add or remove members. src/access.stet is right about
  who is an editor and whose draft it is, which both the routes and the rules rely on.

**8. Broken words** (src/occurrences.stet, `Scan.accepted` in src/scans.stet)
- **Proved.** A match that begins or ends at a break is accepted only by an editor's choice at that place.
  A name is found even if each of its words is joined over a break, and that counts as a rival under
  rule 2.
- **Only tested.** Breaks are found, whatever white space is in them.

**9. Named drafts** (`release` in src/publishing.stet)
- **Proved.** If a release that names its drafts succeeds, each was a draft of that issue at that revision,
  and is now published with the same title and text. No other article's status changes. Editing a draft
  raises its revision exactly if its title or its pages change.
- **Only tested.** The route passes the list on, and sends the right error. A draft that's left out can't
  hold up the release.
- **Not covered.** A release without `drafts` publishes whatever drafts there are.

**10. Names in use** (`revise_heading` in src/publishing.stet)
- **Proved.** After an edit without `drop_names`, the heading still has each of its names that one of its
  citations has. By rule 5, those are the names that its accepted matches used.
- **Only tested.** The route passes the flag on, and other edits are accepted. A `name_in_use` error lists
  the right names and issues, and changes nothing.
- **Not covered.** `mutates: false`, or a smaller mutation table, can lose pages without `drop_names`.

**11. What a standing choice answers** (src/standing_choices.stet, src/rulings.stet)
- **Proved.** A standing choice is saved as it was given, about the proposal's candidates and no other
  heading, and changes no other standing choice. Deleting a heading takes that out of each, and leaves
  their other answers.
- **Proved.** It decides a proposal exactly if it has that wording, knew every candidate, no match there
  begins or ends at a break, and rule 12 allows it. Just the candidates that it accepted then go in.
- **Only tested.** A wording is worked out rightly. The routes make these changes, and show what a standing
  choice decided. One can be deleted, one with no candidates left goes, and the limits hold.

**12. A choice about one place** (src/review.stet, src/rulings.stet)
- **Proved.** Once an editor has chosen about a word at one place, no standing choice answers a proposal
  with that word, whatever is chosen later. A release follows the choice for each match that it answered.
- **Proved.** Whatever an article's matches now are, a word that an editor chose about in this revision is
  indexed only under a heading that's recorded as accepted there. A choice records no heading for its words
  but those that were chosen, and none for any other word.
- **Proved.** When a draft's choices are ended, it remembers each heading that they accepted or turned down.
  A standing choice that would reverse one of those makes the proposal a question.
- **Only tested.** Changing a draft's pages is what ends its choices. A chosen word isn't asked about again
  if its heading was accepted.

**13. An issue's questions** (src/questions.stet, `Scan.accepted` in src/scans.stet)
- **Proved.** Given an article's matches, it holds up a release exactly if one of its proposals is ruled a
  question. The list's first page is empty exactly if its `total` is 0.
- **Only tested.** The list goes through the same articles and matches as a release, and counts each such
  ruling. Its order and its pages are right.

**14. An entry's articles** (`find` in src/entries.stet, `release` in src/publishing.stet)
- **Proved.** An issue in a heading's entry has as many items as it has articles cited under that heading.
  Each of those is shown with its title, and ranges that have its cited pages and no others, and nothing
  else is shown. Together the items have exactly the issue's pages. The one exception is that there are no
  items if the index lacks one of those titles.
- **Proved.** A release leaves the index with the title of each of that issue's published articles.
- **Only tested.** The items are in order, their ranges are printed rightly, and `GET /index` has none.

**15. Standing refusals** (src/refusals.stet, `Review.settled` in src/rulings.stet)
- **Proved.** A match that's found to share a word with a wording that was turned down for its heading is
  indexed only if it was accepted at its place, or by the standing choice for its proposal's own wording.
- **Only tested.** Those wordings are all found in an article. The test tries every run of its words.

### Other checks

Every change is also checked as it's made, and isn't saved if it breaks a rule in src/state_rules.stet.
Those cover what's proved of rule 7. They also say that a withdrawal is final, that work on a draft shows
readers nothing, that only published articles are cited, that lines follow citations, and that an article's
title is in the index from when it's published until it's withdrawn. The proofs about the index start from
an empty store, so only these checks cover rows that got there some other way.

These things are only tested:
- Random runs of the whole service agree with a plain model, in each proposal, each list of questions and
  the index. They go through names of several words, overlaps, broken words, named drafts, standing
  choices, edited and deleted headings, new titles, new tables and restarts.
- Each control character gets 400 in each title and name, on each route that takes one.
- A release is all or nothing through crashes, disk faults and races, and so is a standing choice.
- The built server copes with a full issue, as many lines as the index can have, and the most and the
  longest standing choices. It also sends a heading that's on 100 pages of each of 200 articles with the
  longest titles, in ten issues.

## Data from earlier versions

Data that an earlier version saved still opens. Take a backup first, since that version can't read it
afterward. It's proved that converting an article's saved choices loses no answer and no chosen word, and
a test starts the server on a real folder that an earlier version wrote.

Some earlier versions saved less than this one does, so the rules don't cover these cases:
- **Rule 8.** Part of a broken word that an earlier version indexed keeps its entry until its issue's next
  release, which waits for a choice about it.
- **Rule 10.** Early versions recorded only the "see" names that an article used. Until its issue is
  released again, such an article holds only those, and not the heading's own name or forms. If it used
  none, it holds every name of the heading.
- **Rule 12.** Before there were standing choices, a revised draft remembered only the headings that were
  turned down, and not those that were accepted. A choice also lost the rest of its words when a later one
  took some. And the very first version saved only the word at which each match began, so turning down
  "y bala" there doesn't hold for "bala" alone. Choosing again mends each of these.
- **Rule 14.** An issue that was last released before titles were shown has an empty `articles` until it's
  released again, which `{"drafts":[]}` does without publishing a draft. That's only tested, by taking the
  titles out, and real data of that age was tried by hand.

## Speed at the limits

These were measured by hand, and all are far beyond what a paper would print.

| Case | Result |
|-|-|
| A release or a new alphabet, with a full issue and 25,000 lines | It takes up to about 3 seconds, and other requests may wait |
| An issue that's packed with two-letter names | Its release took 7 seconds |
| 25,000 headings of 100 characters | They took 700 MB |
| An issue of nothing but "a-" on every line, with 100 long names made of "a" and "aa" | Its release fails at a request's limit of 20 seconds of CPU time |
| A page of a full issue's questions | It reads the whole issue, which took up to 0.4 seconds |
| 10,000 standing choices that answer every word of a full issue | They add 0.1 to 0.2 seconds to its release |
| 2,000 standing refusals | They added 0.05 seconds to a page of questions |
| Standing refusals of many different lengths, in an issue of nothing but "a" | With 100 runs of "a" a request took up to 17 seconds, and with 600 it timed out |
| A heading on 100 pages of 200 articles in every issue | An entry isn't sent in pages. 100 issues made 76 MB in 0.2 seconds, and with 150 `GET /index/:id` got 500 at a reader's CPU limit |
