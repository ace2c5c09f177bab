// Releasing an issue, and withdrawing an article.
import json
import server/scenarios { anonymous }
import ../client {
  add_place, choose, draft, expect_held_up, naming, place_with, printed, release, volunteer,
  withdraw, write,
}
import ./paper { with_paper }

test "each release joins the index, in Welsh order and with its pages folded" with scenarios {
  with_paper(editor => {
    for name in ["Chwilog", "Conwy", "Llangollen", "Llanfair"] { _ = add_place(editor, name) }
    _ = write(editor, 2, 6, ["Conwy"])
    first = write(editor, 1, 3, ["Conwy a Langollen", "yng Nghonwy", "Chwilog a Lanfair"])
    _ = write(editor, 1, 4, ["", "i Gonwy", "", "Conwy"])
    expect printed().is_empty()

    release(editor, 1)
    expect printed() == ["Conwy; 1: 3–5, 7", "Chwilog; 1: 5", "Llanfair; 1: 5", "Llangollen; 1: 3"]
    expect editor.put("/articles/{first}", draft(3, ["Conwy"])).text_at("error") == "not_a_draft"
    expect editor.delete("/articles/{first}").text_at("error") == "is_published"

    release(editor, 2)
    page = anonymous().get("/index?limit=1")
    expect printed("/index?limit=1") == ["Conwy; 1: 3–5, 7; 2: 6"]
    expect page.text_at("entries.0.issues.1.title") == "Chwefror"
    expect printed("/index?limit=1&cursor={page.text_at("next")}") == ["Chwilog; 1: 5"]
  })
}

test "an open question holds up the whole release" with scenarios {
  with_paper(editor => {
    (llan, glan) = (add_place(editor, "Llan"), add_place(editor, "Glan"))
    _ = write(editor, 1, 1, ["Llan"])
    article = write(editor, 1, 3, ["ar Lan"])
    expect_held_up(editor, 1, article)
    expect printed().is_empty() and editor.get("/issues/1").json_at("is_released") == "false"

    choose(editor, article, 0, [llan])
    release(editor, 1)
    expect printed() == ["Llan; 1: 1, 3"]
    expect anonymous().get("/index/{llan}").status() == 200
    expect anonymous().get("/index/{glan}").status() == 404
  })
}

test "releasing an issue again brings in late articles, new headings and new choices"
    with scenarios {
  with_paper(editor => {
    _ = add_place(editor, "Conwy")
    article = write(editor, 1, 3, ["Conwy a Bala"])
    release(editor, 1)
    _ = add_place(editor, "Bala")
    _ = write(editor, 1, 4, ["o'r Bala"])
    choose(editor, article, 0, [])
    expect printed() == ["Conwy; 1: 3"]

    release(editor, 1)
    expect printed() == ["Bala; 1: 3–4"]
  })
}

test "a release that names a draft publishes that alone, and only as the editor saw it"
    with scenarios {
  with_paper(editor => {
    for name in ["Bala", "Conwy", "Glan", "Llan"] { _ = add_place(editor, name) }
    expect editor.put("/issues/412", `{"title":"Mawrth"}`).status() == 201
    gwen = volunteer(editor, "gwen")
    (named, other) = (write(gwen, 412, 1, ["Bala"]), write(editor, 412, 2, ["o Lan"]))
    expect gwen.put("/articles/{named}", draft(1, ["Bala a Chonwy"])).status() == 200

    reply = editor.post("/issues/412/release", naming([(named, 1)]))
    expect reply.status() == 409 and reply.text_at("error") == "drafts_changed"
    expect reply.text_at("field") == "articles.{named}" and printed().is_empty()

    expect editor.get("/issues/412").int_at("articles.0.revision") == 2
    expect editor.post("/issues/412/release", naming([(named, 2)])).status() == 200
    expect printed() == ["Bala; 412: 1", "Conwy; 412: 1"]
    expect editor.get("/articles/{other}").text_at("status") == "draft"
    expect editor.post("/issues/412/release", naming([(named, 2)])).text_at("error")
      == "drafts_changed"
  })
}

test "a release is held up by its first article with a question, and by none that it leaves out"
    with scenarios {
  with_paper(editor => {
    (llan, _) = (add_place(editor, "Llan"), add_place(editor, "Glan"))
    (earlier, later) = (write(editor, 1, 9, ["Lan"]), write(editor, 1, 1, ["Lan"]))
    expect_held_up(editor, 1, earlier)
    expect_held_up(editor, 1, later, naming([(later, 1)]))

    choose(editor, later, 0, [llan])
    expect editor.post("/issues/1/release", naming([(later, 1)])).status() == 200
    expect printed() == ["Llan; 1: 1"]
    left = editor.get("/issues/1/questions")
    expect left.int_at("total") == 1 and left.text_at("questions.0.article.id") == earlier
  })
}

test "a release that names a draft is refused if the title has changed since" with scenarios {
  with_paper(editor => {
    gwen = volunteer(editor, "gwen")
    id = write(gwen, 1, 1, ["Bala"], "Ffair")
    expect gwen.put("/articles/{id}", draft(1, ["Bala"], "Ffrae")).int_at("revision") == 2
    expect editor.post("/issues/1/release", naming([(id, 1)])).text_at("error") == "drafts_changed"

    expect gwen.put("/articles/{id}", draft(1, ["y Bala"], "Ffair")).int_at("revision") == 3
    expect editor.post("/issues/1/release", naming([(id, 3)])).status() == 200
  })
}

test "a back issue is indexed afresh without the draft that was since added to it" with scenarios {
  with_paper(editor => {
    _ = add_place(editor, "Bala")
    _ = write(editor, 1, 1, ["Bala a Chonwy"])
    release(editor, 1)
    _ = write(editor, 1, 2, ["Conwy"])
    _ = add_place(editor, "Conwy")
    expect editor.post("/issues/1/release", naming([])).status() == 200
    expect printed() == ["Bala; 1: 1", "Conwy; 1: 1"]
    release(editor, 1)
    expect printed() == ["Bala; 1: 1", "Conwy; 1: 1–2"]
  })
}

test "a release names the article that has too many matches, unless it leaves that out"
    with scenarios {
  set_time_limit(120s)
  with_paper(editor => {
    _ = add_place(editor, "Y")
    (short, long) = (write(editor, 1, 1, ["y"]), write(editor, 1, 2, ["y ".repeat(25_001)]))
    reply = editor.post("/issues/1/release", "")
    expect reply.status() == 409 and reply.text_at("error") == "too_many_matches"
    expect reply.text_at("field") == "articles.{long}"
    expect editor.get("/issues/1/questions").body == reply.body
    expect editor.post("/issues/1/release", naming([(short, 1)])).status() == 200
    expect printed() == ["Y; 1: 1"]
    withdraw(editor, long)
    expect editor.get("/issues/1/questions").int_at("total") == 0
  })
}

test "a list of drafts that can't be read isn't taken to mean them all" with scenarios {
  with_paper(editor => {
    article = write(editor, 1, 1, ["Bala"])
    for body in [
      `{"drafts":null}`,
      `{"draft":[]}`,
      `{"drafts":[{"id":"a"}]}`,
      `{"drafts":[`,
      "[]",
    ] {
      expect editor.post("/issues/1/release", body).status() == 400
    }

    expect editor.post("/issues/3/release", naming([(article, 1)])).status() == 404
    expect editor.post("/issues/1/release", naming([("a", 1)])).text_at("field") == "articles.a"
    expect editor.get("/articles/{article}").text_at("status") == "draft"
    expect editor.post("/issues/1/release", "\{}").text_at("articles.0.status") == "published"
  })
}

test "withdrawing an article removes what depended on it alone" with scenarios {
  with_paper(editor => {
    wyddfa = add_place(editor, "Wyddfa")
    eryri = json.object()
      .put("name", "Eryri")
      .put("kind", "place")
      .put("see_from", ["Snowdonia"])
      .put("see_also", [wyddfa])
    expect editor.post("/headings", eryri.finish()).status() == 201
    leaving = write(editor, 1, 4, ["Snowdonia a'r Wyddfa", "Eryri"])
    staying = write(editor, 1, 3, ["Eryri", "", "Eryri"])
    release(editor, 1)
    expect printed() == ["Eryri; 1: 3–5; see also Wyddfa", "Snowdonia, see Eryri", "Wyddfa; 1: 4"]

    for _ in 0..2 {
      withdraw(editor, leaving)
      expect printed() == ["Eryri; 1: 3, 5"]
      release(editor, 1)
      expect printed() == ["Eryri; 1: 3, 5"]
    }

    expect anonymous().get("/index/{wyddfa}").status() == 404
    withdraw(editor, staying)
    expect printed().is_empty()
    expect editor.delete("/articles/{staying}").status() == 204
  })
}

test "an old name keeps its line while an article from before the renaming uses it" with scenarios {
  with_paper(editor => {
    id = add_place(editor, "Snowdonia")
    earlier = write(editor, 1, 1, ["Snowdonia"])
    release(editor, 1)
    renamed = place_with("Eryri", "see_from", ["Snowdonia"])
    expect editor.put("/headings/{id}", renamed).status() == 200
    at_once = printed()

    later = write(editor, 2, 1, ["Snowdonia"])
    _ = write(editor, 2, 2, ["Eryri"])
    release(editor, 2)
    withdraw(editor, later)
    expect printed() == ["Eryri; 1: 1; 2: 2", "Snowdonia, see Eryri"]
    expect at_once == ["Eryri; 1: 1", "Snowdonia, see Eryri"]

    withdraw(editor, earlier)
    expect printed() == ["Eryri; 2: 2"]
  })
}

test "a withdrawn draft doesn't hold up its issue, and its writer can't revive it" with scenarios {
  with_paper(editor => {
    for name in ["Llan", "Glan"] { _ = add_place(editor, name) }
    gwen = volunteer(editor, "gwen")
    article = write(gwen, 1, 1, ["Llan ar Lan"])
    expect gwen.post("/articles/{article}/withdraw", "").status() == 403
    withdraw(editor, article)
    expect gwen.put("/articles/{article}", draft(1, ["Llan"])).status() == 403
    release(editor, 1)
    expect printed().is_empty()
  })
}
