// The articles that a heading's entry shows.
import server/scenarios { anonymous, kill, start }
import ../client {
  add_place, choose, draft, names_found, naming, place_with, printed, release, titles, withdraw,
  write,
}
import ./paper { with_paper }

test "a heading's entry has its articles, and the list of entries doesn't" with scenarios {
  with_paper(editor => {
    bethel = add_place(editor, "Bethel")
    _ = write(editor, 1, 3, ["Bethel.", "Bethel."], "Ffair yr ysgol")
    _ = write(editor, 1, 5, ["ym Methel"], "Oedfa")
    release(editor, 1)

    entry = anonymous().get("/index/{bethel}")
    expect entry.text_at("issues.0.pages") == "3–5"
    expect entry.json_at("issues.0.articles")
      == `[{"title":"Ffair yr ysgol","pages":"3–4","ranges":[{"first":3,"last":4}]},`
        + `{"title":"Oedfa","pages":"5","ranges":[{"first":5,"last":5}]}]`
    expect anonymous().get("/index").json_at("entries.0.issues")
      == `[{"issue":1,"title":"Ionawr","pages":"3–5","ranges":[{"first":3,"last":5}]}]`
  })
}

test "articles go by their lowest page, and then in the issue's order" with scenarios {
  with_paper(editor => {
    bethel = add_place(editor, "Bethel")
    backward = draft(1, ["Bethel.", "Bethel."], "Taith").replace(`"number":1`, `"number":9`)
    expect editor.post("/issues/1/articles", backward).status() == 201
    _ = write(editor, 1, 7, ["Bethel."], "Cinio")
    _ = write(editor, 1, 2, ["Bethel."], "Apêl")
    release(editor, 1)
    expect titles(bethel) == ["1: Taith on 2, 9", "1: Apêl on 2", "1: Cinio on 7"]
  })
}

test "articles with the same title are shown apart, each in its own issue" with scenarios {
  with_paper(editor => {
    bethel = add_place(editor, "Bethel")
    for (issue, page) in [(1, 1), (1, 2), (2, 6)] {
      _ = write(editor, issue, page, ["Bethel"], "Newyddion")
    }

    for issue in [1, 2] { release(editor, issue) }
    expect printed() == ["Bethel; 1: 1–2; 2: 6"]
    expect titles(bethel) == ["1: Newyddion on 1", "1: Newyddion on 2", "2: Newyddion on 6"]
  })
}

test "an article is shown with only the pages on which it's indexed by that heading"
    with scenarios {
  with_paper(editor => {
    (llan, glan) = (add_place(editor, "Llan"), add_place(editor, "Glan"))
    choose(editor, write(editor, 1, 1, ["Llan.", "o Lan.", "Diolch."], "Taith"), 1, [glan])
    choose(editor, write(editor, 1, 4, ["Lan"], "Cwyn"), 0, [])
    release(editor, 1)
    expect titles(llan) == ["1: Taith on 1"] and titles(glan) == ["1: Taith on 2"]
  })
}

test "an article is one item by whatever names, and a search doesn't look in its title"
    with scenarios {
  with_paper(editor => {
    id = editor.post("/headings", place_with("Caergybi", "see_from", ["Holyhead"])).text_at("id")
    _ = write(editor, 1, 1, ["Holyhead.", "i Gaer-", "gybi"], "Y fferi")
    release(editor, 1)
    expect titles(id) == ["1: Y fferi on 1–3"]
    expect names_found("q=fferi") == ""
  })
}

test "a title is shown as written, after a restart and after its heading is renamed"
    with scenarios {
  with_paper(editor => {
    (bethel, title) = (add_place(editor, "Bethel"), "Côr “Y Wawr” a'r ŵyn")
    _ = write(editor, 1, 1, ["Bethel"], title)
    release(editor, 1)
    expect titles(bethel) == ["1: {title} on 1"]

    kill()
    start([])
    expect titles(bethel) == ["1: {title} on 1"]
    expect editor.put("/headings/{bethel}", place_with("Bethel Arfon", "forms", ["Bethel"]))
        .status()
      == 200
    expect titles(bethel) == ["1: {title} on 1"]
  })
}

test "a title isn't shown before its article is published, or once it's withdrawn" with scenarios {
  with_paper(editor => {
    bethel = add_place(editor, "Bethel")
    first = write(editor, 1, 1, ["Bethel"], "Ffair")
    _ = write(editor, 1, 1, ["Bethel"], "Oedfa")
    expect editor.post("/issues/1/release", naming([(first, 1)])).status() == 200
    expect titles(bethel) == ["1: Ffair on 1"]

    release(editor, 1)
    withdraw(editor, first)
    expect titles(bethel) == ["1: Oedfa on 1"]
  })
}
