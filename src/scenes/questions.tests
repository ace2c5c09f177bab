// An issue's list of open questions.
import json
import server/scenarios { anonymous }
import ../client {
  add_place, answers, choice, choose, choose_standing, draft, first_question, proposal_path,
  release, volunteer, withdraw, write,
}
import ./paper { with_paper }

test "an issue lists the questions in its drafts and published articles, for the team"
    with scenarios {
  with_paper(editor => {
    llan = add_place(editor, "Llan")
    published = write(editor, 1, 5, ["Lan, Lan"])
    release(editor, 1)
    _ = add_place(editor, "Glan")
    unpublished = write(editor, 1, 1, ["Lan"])
    withdraw(editor, write(editor, 1, 1, ["Lan"]))
    paths = [(published, 0), (published, 1), (unpublished, 0)].map(
      ((article, at)) => proposal_path(editor, article, at)
    )

    first = volunteer(editor, "gwen").get("/issues/1/questions?limit=1")
    expect first.int_at("total") == 3 and first_question(first) == paths[0]
    expect first.json_at("questions.0.article")
      == json.object()
        .put("id", published)
        .put("title", "Stori")
        .put("status", "published")
        .finish()
    expect editor.put(paths[0], choice([llan])).status() == 200

    second = editor.get("/issues/1/questions?limit=1&cursor={first.text_at("next")}")
    expect second.int_at("total") == 2 and first_question(second) == paths[1]
    third = editor.get("/issues/1/questions?limit=1&cursor={second.text_at("next")}")
    expect first_question(third) == paths[2] and not third.contains("next")
    expect third.text_at("questions.0.article.status") == "draft"
    expect editor.get("/issues/3/questions").status() == 404
    expect anonymous().get("/issues/1/questions").status() == 401
  })
}

test "the next page of questions skips none, whatever became of the article that the last ended in"
    with scenarios {
  with_paper(editor => {
    for name in ["Llan", "Glan"] { _ = add_place(editor, name) }
    other = write(editor, 2, 1, ["Lan"])
    first = write(editor, 1, 1, ["ar y Lan, lan"])
    _ = write(editor, 1, 2, ["Lan, LAN"])
    cursor = editor.get("/issues/1/questions?limit=1").text_at("next")
    expect first_question(editor.get("/issues/2/questions?cursor={cursor}")).contains(other)
    for unread in ["x", "1.x", "1.x.1.x", "{cursor}.1"] {
      expect editor.get("/issues/1/questions?cursor={unread}").int_at("questions.size") == 4
    }

    expected = match each(0..3) {
      0 => {
        _ = choose_standing(editor, first, 0, [])
        "lan LAN"
      }
      1 => {
        expect editor.put("/articles/{first}", draft(1, ["lan"])).status() == 200
        "lan Lan LAN"
      }
      else => {
        expect editor.delete("/articles/{first}").status() == 204
        "Lan LAN"
      }
    }

    rest = json.parse(editor.get("/issues/1/questions?cursor={cursor}").body)
    expect rest.at("questions").items().map(it => it.at("words").text()).join(" ") == expected
  })
}

test "a new title leaves a draft's choices and questions as they were" with scenarios {
  with_paper(editor => {
    (llan, _) = (add_place(editor, "Llan"), add_place(editor, "Glan"))
    article = write(editor, 1, 1, ["Lan, Lan, Lan"])
    choose(editor, article, 0, [llan])
    first = editor.get("/issues/1/questions?limit=1")
    last = proposal_path(editor, article, 2)

    expect editor.put("/articles/{article}", draft(1, ["Lan, Lan, Lan"], "Taith")).status() == 200
    expect first_question(editor.get("/issues/1/questions?cursor={first.text_at("next")}")) == last
    expect editor.put(first_question(first), choice([llan])).status() == 200
    expect answers(editor, article) == ["decided", "decided", "question"]
  })
}
