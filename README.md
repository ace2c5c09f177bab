# A Welsh paper's growing index

An HTTP service that publishes a community paper's cumulative index of places and subjects.
Editors supply the alphabet, the mutations and the headings. Volunteers write drafts, in which the
service finds each heading however its first letter has changed, and asks an editor when a word
could be two. Releasing an issue adds it to the index, and withdrawing an article takes it out.

## Run it

    stet build
    EDITOR_NAME=eleri EDITOR_PASSWORD='cyfrinair eleri' tmp/main

Those two settings make the first editor. It listens on `HOST`:`PORT` (127.0.0.1:8080), and keeps
its data in the folder `DATA` (data). Then, from this folder:

    field() { python3 -c "import json, sys; print(json.load(sys.stdin)$1)"; }
    api() { curl -s -X "$1" "127.0.0.1:8080$2" -H "Authorization: Bearer $TOKEN" ${3:+--json "$3"}; }
    TOKEN=$(curl -s 127.0.0.1:8080/login --json '{"name":"eleri","password":"cyfrinair eleri"}' | field '["token"]')

    api PUT /alphabet @tables/alphabet.json
    api PUT /mutations @tables/mutations.json
    api POST /headings '{"name":"Caerdydd","kind":"place"}'
    api POST /headings '{"name":"Glan","kind":"place"}'
    LLAN=$(api POST /headings '{"name":"Llan","kind":"place"}' | field '["id"]')

    api PUT /issues/412 '{"title":"Ionawr 2027"}'
    ARTICLE=$(api POST /issues/412/articles '{"title":"Taith y côr","pages":[
      {"number":3,"text":"Aeth y côr o Lan i Gaerdydd."},
      {"number":4,"text":"Cafwyd croeso yng Nghaerdydd."}]}' | field '["id"]')

    # "Lan" could be Llan or Glan, so the release is refused until an editor says which.
    api POST /issues/412/release
    QUESTION=$(api GET /articles/$ARTICLE/proposals | field '["proposals"][0]["id"]')
    api PUT /articles/$ARTICLE/proposals/$QUESTION "{\"headings\":[\"$LLAN\"]}"
    api POST /issues/412/release

    curl -s '127.0.0.1:8080/index?q=Nghaerdydd'    # Caerdydd, in issue 412, on pages 3–4

## Routes

| Who | Route | What it takes or does |
|-|-|-|
| Anyone | `GET /index` | The index, in order. Narrow it by `q` (words), `letter` (such as `ll`) or `kind` |
| | `GET /index/:id` | One heading's entry |
| | `POST /login` | `name`, `password`. Returns a bearer `token` |
| Volunteers | `GET /alphabet`, `/mutations`, `/headings`, `/headings/:id`, `/issues`, `/issues/:number`, `/articles/:id` | |
| | `POST /issues/:number/articles`, `PUT /articles/:id` | A draft: `title`, and `pages` of `number` and `text`, in reading order |
| | `DELETE /articles/:id` | Deletes a draft. An editor can delete a withdrawn article too |
| | `GET /articles/:id/proposals` | What was found, each `proposed`, a `question` or `decided` |
| | `POST /password`, `POST /logout` | The first takes `password` and `new_password` |
| Editors | `PUT /alphabet`, `PUT /mutations` | See below |
| | `POST /headings`, `PUT` and `DELETE /headings/:id` | See below |
| | `PUT /articles/:id/proposals/:proposal` | `headings`: the ids of the candidates to accept, which may be none or several |
| | `PUT /issues/:number` | `title` |
| | `POST /issues/:number/release` | Publishes its drafts, and indexes all its articles afresh |
| | `POST /articles/:id/withdraw` | Final, for a draft or a published article |
| | `GET` and `POST /members`, `DELETE /members/:id` | `name`, `password`, and a `role` of `volunteer` or `editor` |

Editors are volunteers too. The lists of entries, headings and issues take `limit` and `cursor`, and
give `next` if there's more. An error has a code in `error`, and a `message`.

**The alphabet** has `letters` in order, `variants` that sort as one of them (`"ŵ": "w"`), and
`exceptions`, where a bar divides what looks like a pair. `ban|gor` is about that word, and `llan|g*`
is about every word that begins so. **A mutation** has a `name`, and says that the first letter `from`
may be written `to`, which may be empty. tables/ has a sample of each, for editors to build on.

**A heading** has a `name` and a `kind` (`place` or `subject`), and may have:
- `qualifier`, to tell it from another of that name
- `forms`, such as plurals, which are matched and never shown
- `see_from`, other names, which are matched and get a "see" line
- `see_also`, the ids of related headings
- `mutates: false`, if its first letter never changes

## How sure it is

**Proved**
- Among the matches found in an article, one that shares a word with another heading's is accepted
  only if an editor chose it. Nothing waits once every match is decided, and when nothing waits, a
  match is left out exactly if an editor turned it down. Finding the matches, recording the choices,
  letting a plain match through unasked and turning accepted matches into entries are only tested.
- Folding a list of pages gives ranges that have all of those pages and no others, in order, with no
  two that could be joined. Gathering the pages and printing the ranges are only tested.

**Checked on every change,** which isn't saved if it would break one of these
- The index cites only published articles, and a withdrawn article stays withdrawn.
- Every heading and "see" line in the index has a published article behind it, and every cited heading
  is listed.
- Only an editor changes the index, the tables or the headings.

**Only tested**
- Alphabetical order, exceptions, mutations and searching.
- That "see also" leads only to listed headings, and that a withdrawal spares other articles' entries.
  Random runs of the whole service are compared with a plain model.
- That a reader is sent the same bytes with and without a draft or a withdrawn article.
- That a release is all or nothing through crashes, disk faults and races.
- The largest release and index that the limits allow. There a release or a new alphabet takes about
  3 seconds, during which other requests may wait.
