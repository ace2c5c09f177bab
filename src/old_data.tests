// Rows that earlier versions saved, and that no route makes now. test/old_data.py starts the built
// server on a real data folder.
import ./articles { Page }
import ./entries
import ./headings { Heading }
import ./index { Citation }
import ./publishing { NamesInUse }
import ./state { State, paper_with }
import ./issues { Issue }

fn names_held(take state: State) -> List<Text> {
  renamed = Heading { name: "Gwynedd", kind: :place }
  publishing.revise_heading(edit state, "eryri", renamed, false) catch NamesInUse(in_use) {
    return in_use.names.map(it => it.name)
  }

  []
}

test "a citation that was saved without its names holds them all, until its issue is released" {
  var state = paper_with("eryri", Heading { name: "Eryri", kind: :place, see_from: ["Snowdonia"] })
  state.articles.add_draft("a", 1, "gwen", "Stori", [Page { number: 1, text: "Eryri" }])
  publishing.release(edit state, 1, none)
  _ = state.index.cite(1, "a", Map.of_pairs([("eryri", Citation { pages: [1] })]))
  expect names_held(copy state) == ["Eryri", "Snowdonia"]

  publishing.release(edit state, 1, none)
  expect names_held(state) == ["Eryri"]
}

// Bethel's pages in issue 1, and then each of its articles.
fn shown_for_bethel(state: State) -> List<Text> {
  some(:heading(entry)) = entries.find(state.index, "bethel") else panic("it's listed")
  articles = entry.issues[0].articles else panic("one heading's entry has them")
  [entry.issues[0].pages] + articles.map(it => "{it.title} on {it.pages}")
}

// Earlier versions saved all that a release does now, but for the titles.
test "an issue that was released without titles shows no articles, until it's released again" {
  var state = paper_with("bethel", Heading { name: "Bethel", kind: :place })
  state.articles.add_draft("a", 1, "gwen", "Ffair yr ysgol", [3, 4].map(number => Page {
    number,
    text: "Bethel.",
  }))

  state.articles.add_draft("b", 1, "gwen", "Oedfa", [Page { number: 5, text: "ym Methel" }])
  state.articles.add_draft("c", 1, "gwen", "Cwyn", [Page { number: 9, text: "Bethel" }])
  publishing.release(edit state, 1, none)
  for id in ["a", "b", "c"] { state.index.remove_article_title(id) }
  expect shown_for_bethel(state) == ["3–5, 9"]
  publishing.withdraw(edit state, "c")
  expect shown_for_bethel(state) == ["3–5"]

  publishing.release(edit state, 1, if each(false, true) { some([]) } else { none })
  expect shown_for_bethel(state) == ["3–5", "Ffair yr ysgol on 3–4", "Oedfa on 5"]
}

test "saved titles and headings with control characters are still released and read" {
  var state = paper_with("bethel", Heading { name: "Bethel\u{202e}", kind: :place })
  state.issues.put(1, Issue { title: "Ionawr\n2027" })
  state.articles.add_draft("a", 1, "gwen", "Ffair\u{0}", [Page { number: 3, text: "Bethel" }])
  publishing.release(edit state, 1, none)
  expect shown_for_bethel(state) == ["3", "Ffair\u{0} on 3"]
}
