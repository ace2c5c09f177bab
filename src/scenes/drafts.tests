// Issues, and the drafts that are written for them.
import server/scenarios { anonymous, kill, start }
import ../client { draft, log_in, volunteer, write }
import ./paper { with_paper, with_server }

test "an editor opens an issue, which outlasts a crash" with scenarios {
  with_server(() => {
    editor = log_in("eleri")
    expect anonymous().put("/issues/1", `{"title":"Ionawr"}`).status() == 401
    expect editor.put("/issues/1", `{"title":" "}`).status() == 400
    expect editor.put("/issues/1", `{"title":"Ionawr"}`).status() == 201

    kill()
    start([])
    expect editor.put("/issues/1", `{"title":"Ionawr 2027"}`).status() == 200
  })
}

test "the team reads every draft, and only its writer or an editor changes it" with scenarios {
  with_paper(editor => {
    (gwen, huw) = (volunteer(editor, "gwen"), volunteer(editor, "huw"))
    id = write(gwen, 1, 3, ["Un"])
    expect huw.get("/articles/{id}").text_at("pages.0.text") == "Un"
    expect huw.get("/issues/1").text_at("articles.0.id") == id
    expect huw.get("/issues").int_at("issues.0.number") == 2
    expect anonymous().get("/articles/{id}").status() == 401

    expect huw.put("/articles/{id}", draft(3, ["Dau"])).status() == 403
    expect huw.delete("/articles/{id}").status() == 403
    expect gwen.put("/articles/{id}", draft(3, ["Dau"])).int_at("revision") == 2
    expect editor.put("/articles/{id}", draft(3, ["Dau"])).int_at("revision") == 2
    expect gwen.delete("/articles/{id}").status() == 204
    expect gwen.get("/articles/{id}").status() == 404
  })
}

test "a draft has to fit its issue" with scenarios {
  with_paper(editor => {
    expect editor.post("/issues/3/articles", draft(1, ["Un"])).status() == 404
    twice = `{"title":"Stori","pages":[{"number":1,"text":"a"},{"number":1,"text":"b"}]}`
    expect editor.post("/issues/1/articles", twice).status() == 400

    longest = "a".repeat(100_000)
    expect editor.post("/issues/1/articles", draft(1, [longest, "a"])).status() == 400
    empty = write(editor, 1, 1, [""])
    for _ in 0..5 { _ = write(editor, 1, 1, [longest]) }
    expect editor.post("/issues/1/articles", draft(1, ["a"])).text_at("error") == "issue_full"
    expect editor.put("/articles/{empty}", draft(1, ["a"])).text_at("error") == "issue_full"
  })
}

test "the later of two saves of a draft wins" with scenarios {
  with_paper(editor => {
    gwen = volunteer(editor, "gwen")
    path = "/articles/{write(gwen, 1, 1, ["Un"])}"
    expect editor.put(path, draft(1, ["Un, wedi'i gywiro"])).status() == 200
    expect gwen.put(path, draft(1, ["Un, dau"])).status() == 200
    expect editor.get(path).text_at("pages.0.text") == "Un, dau"
  })
}
