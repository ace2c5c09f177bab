// Editing a heading that published pages depend on.
import server/scenarios
import ../client {
  add_place, choose, dropping_names, place, place_with, printed, release, withdraw, write,
}
import ../welsh
import ./paper { with_paper }

test "a new alphabet, a corrected heading and a deleted one show at once" with scenarios {
  with_paper(editor => {
    ids = ["Bangor", "Banc", "Bala"].map(name => add_place(editor, name))
    _ = write(editor, 1, 1, ["Bangor, Banc, Bala"])
    release(editor, 1)
    expect printed() == ["Bala; 1: 1", "Banc; 1: 1", "Bangor; 1: 1"]

    expect editor.put("/alphabet", welsh.alphabet_json().replace(`"ban|gor", `, "")).status() == 204
    expect printed() == ["Bangor; 1: 1", "Bala; 1: 1", "Banc; 1: 1"]
    expect editor.put("/headings/{ids[2]}", dropping_names(place("Y Bala"))).status() == 200
    expect editor.delete("/headings/{ids[0]}").status() == 204
    expect printed() == ["Banc; 1: 1", "Y Bala; 1: 1"]
  })
}

test "a name that published pages depend on is taken away only if the editor says to drop it"
    with scenarios {
  with_paper(editor => {
    path = "/headings/{add_place(editor, "Bala")}"
    expect editor.put("/issues/7", `{"title":"Gorffennaf"}`).status() == 201
    _ = write(editor, 7, 3, ["i Bala"])
    release(editor, 7)

    reply = editor.put(path, place("Y Bala"))
    expect reply.status() == 409 and reply.text_at("error") == "name_in_use"
    expect reply.json_at("names") == `[{"name":"Bala","issues":[7]}]`
    expect editor.get(path).text_at("name") == "Bala" and printed() == ["Bala; 7: 3"]

    expect editor.put(path, place_with("Y Bala", "forms", ["bala"])).status() == 200
    release(editor, 7)
    expect printed() == ["Y Bala; 7: 3"]
    expect editor.put(path, place("Y Bala")).text_at("error") == "name_in_use"

    dropped = editor.put(path, dropping_names(place("Y Bala")))
    expect dropped.status() == 200 and not dropped.contains("drop_names")
    expect not editor.get(path).contains("drop_names")
    release(editor, 7)
    expect printed().is_empty()
  })
}

test "an editor may stop a name mutating, and its mutated pages go at the next release"
    with scenarios {
  with_paper(editor => {
    id = add_place(editor, "Bala")
    _ = write(editor, 1, 1, ["Bala", "i Fala"])
    release(editor, 1)
    if each(false, true) {
      fixed = `{"name":"Bala","kind":"place","mutates":false}`
      expect editor.put("/headings/{id}", fixed).status() == 200
    } else {
      smaller = `{"mutations":[{"name":"soft","from":"c","to":"g"}]}`
      expect editor.put("/mutations", smaller).status() == 204
    }

    expect printed() == ["Bala; 1: 1–2"]
    release(editor, 1)
    expect printed() == ["Bala; 1: 1"]
  })
}

test "a name is free if only a draft, a withdrawn article or a match that was turned down uses it"
    with scenarios {
  with_paper(editor => {
    id = add_place(editor, "Bala")
    withdrawn = write(editor, 1, 1, ["Bala"])
    choose(editor, write(editor, 1, 2, ["Bala"]), 0, [])
    release(editor, 1)
    withdraw(editor, withdrawn)
    _ = write(editor, 1, 3, ["Bala"])
    expect editor.put("/headings/{id}", place("Y Bala")).status() == 200
  })
}

test "the error gives each name in use, however it was written, and each of its issues once"
    with scenarios {
  with_paper(editor => {
    before = `{"name":"Pen-y-bont","kind":"place","forms":["Tref"],"see_from":["Bridgend"]}`
    path = "/headings/{editor.post("/headings", before).text_at("id")}"
    for issue in [2, 1, 1] { _ = write(editor, issue, 1, ["ym MHEN Y BONT"]) }
    _ = write(editor, 2, 2, ["Bridgend"])
    for issue in [2, 1] { release(editor, issue) }

    expect editor.put(path, place("Ogwr")).json_at("names")
      == `[{"name":"Pen-y-bont","issues":[1,2]},{"name":"Bridgend","issues":[2]}]`
    expect editor.put(path, place_with("BRIDGEND", "see_from", ["pen y bont"])).status() == 200
    expect editor.put(path, place_with("Bridgend", "see_from", ["Pen-y-bônt"])).status() == 409
  })
}
