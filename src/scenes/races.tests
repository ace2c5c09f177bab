// Requests that are made at the same time, or while the disk and the network fail.
import json
import tasks
import server/scenarios
import ../client {
  add_member, add_place, answers, draft, listed_standing, log_in, naming, place, printed,
  proposal_path, release, standing_choice, titles, volunteer, write,
}
import ./paper { with_paper, with_server }

test "the paper keeps an editor, even if two remove each other at once" with scenarios {
  with_server(() => {
    eleri = log_in("eleri")
    ids = [add_member(eleri, "huw", "editor"), eleri.get("/members").text_at("members.0.id")]
    editors = [eleri, log_in("huw")]
    expect eleri.delete("/members/{ids[1]}").text_at("error") == "is_self"

    statuses = simulate(only: [], () => {
      tasks.map_index(2, i => editors[i].delete("/members/{ids[i]}").status())
    })

    expect statuses.count(status => status == 204) == 1
  })
}

test "a release that races a revision publishes only text that has no open question"
    with scenarios {
  with_paper(editor => {
    for name in ["Llan", "Glan"] { _ = add_place(editor, name) }
    gwen = volunteer(editor, "gwen")
    article = write(gwen, 1, 1, ["Llan"])
    statuses = simulate(only: [], () => tasks.map_index(2, i => {
      if i == 0 { return editor.post("/issues/1/release", "").status() }
      gwen.put("/articles/{article}", draft(1, ["Lan"])).status()
    }))

    expect (statuses == [200, 403] and printed() == ["Llan; 1: 1"])
      or (statuses == [409, 200] and printed().is_empty())
  })
}

test "a release that names a draft never publishes a revision or a draft that races it"
    with scenarios {
  with_paper(editor => {
    for name in ["Bala", "Conwy"] { _ = add_place(editor, name) }
    gwen = volunteer(editor, "gwen")
    article = write(gwen, 1, 1, ["Bala"])
    statuses = simulate(only: [], () => tasks.map_index(3, i => match i {
      0 => editor.post("/issues/1/release", naming([(article, 1)])).status()
      1 => gwen.put("/articles/{article}", draft(1, ["Conwy"])).status()
      else => gwen.post("/issues/1/articles", draft(2, ["Conwy"])).status()
    }))

    expect (statuses == [200, 403, 201] and printed() == ["Bala; 1: 1"])
      or (statuses == [409, 200, 201] and printed().is_empty())
  })
}

test "a release that names a draft never shows a title that races it" with scenarios {
  with_paper(editor => {
    (bala, gwen) = (add_place(editor, "Bala"), volunteer(editor, "gwen"))
    article = write(gwen, 1, 1, ["Bala"], "Ffair")
    statuses = simulate(only: [], () => tasks.map_index(2, i => {
      if i == 0 {
        return editor.post("/issues/1/release", naming([(article, 1)])).status()
      }

      gwen.put("/articles/{article}", draft(1, ["Bala"], "Ffrae")).status()
    }))

    expect (statuses == [200, 403] and titles(bala) == ["1: Ffair on 1"])
      or (statuses == [409, 200] and printed().is_empty())
  })
}

test "a renaming that races a release is refused, or comes before the name is used" with scenarios {
  with_paper(editor => {
    id = add_place(editor, "Bala")
    _ = write(editor, 1, 1, ["i Bala"])
    statuses = simulate(only: [], () => tasks.map_index(2, i => {
      if i == 0 { return editor.post("/issues/1/release", "").status() }
      editor.put("/headings/{id}", place("Y Bala")).status()
    }))

    expect (statuses == [200, 409] and printed() == ["Bala; 1: 1"])
      or (statuses == [200, 200] and printed().is_empty())
  })
}

test "a withdrawal wins, whichever way it races a release" with scenarios {
  with_paper(editor => {
    _ = add_place(editor, "Conwy")
    paths = ["/issues/1/release", "/articles/{write(editor, 1, 1, ["Conwy"])}/withdraw"]
    statuses = simulate(only: [], () => tasks.map_index(2, i => editor.post(paths[i], "").status()))
    expect statuses == [200, 200] and printed().is_empty()
  })
}

test "two editors' standing choices race a release, and each keeps their own place" with scenarios {
  with_paper(eleri => {
    _ = add_member(eleri, "huw", "editor")
    editors = [eleri, log_in("huw")]
    ids = [add_place(eleri, "Glan"), add_place(eleri, "Llan")]
    article = write(eleri, 1, 1, ["Lan", "Lan", "Lan"])
    paths = [proposal_path(eleri, article, 0), proposal_path(eleri, article, 1)]
    statuses = simulate(only: [], () => tasks.map_index(3, i => {
      if i == 2 { return eleri.post("/issues/1/release", "").status() }
      editors[i].put(paths[i], standing_choice([ids[i]])).status()
    }))

    expect statuses is [200, 200, 200 | 409]  // The release may come before both answers.
    expect printed().is_empty() == (statuses[2] == 409)
    release(eleri, 1)
    expect (listed_standing(eleri) == ["Lan: +Glan -Llan"]
        and printed() == ["Glan; 1: 1, 3", "Llan; 1: 2"])
      or (listed_standing(eleri) == ["Lan: -Glan +Llan"]
        and printed() == ["Glan; 1: 1", "Llan; 1: 2–3"])
  })
}

test "a standing choice that races its heading's deletion doesn't keep the heading" with scenarios {
  with_paper(editor => {
    garth = add_place(editor, "Garth")
    path = proposal_path(editor, write(editor, 1, 1, ["arth"]), 0)
    statuses = simulate(only: [], () => tasks.map_index(2, i => {
      if i == 0 { return editor.delete("/headings/{garth}").status() }
      editor.put(path, standing_choice([garth])).status()
    }))

    expect statuses is [204, 200 | 409] and listed_standing(editor).is_empty()
  })
}

test "whatever fails, a standing choice is saved along with its own place, or not at all"
    with scenarios {
  set_time_limit(120s)
  with_paper(editor => {
    _ = add_place(editor, "Garth")
    article = write(editor, 1, 1, ["arth, arth"])
    path = proposal_path(editor, article, 0)
    reply = simulate(() => editor.put(path, standing_choice([])))
    id = json.parse(editor.get("/standing-choices").body).at("choices").item(0).at("id").opt_text()
    if reply.end is :status(200) { expect id is not none }
    expect answers(editor, article)
      == if id is some(standing) { ["decided", standing] } else { ["proposed", "proposed"] }
  })
}

test "whatever fails, an issue is released whole or not at all" with scenarios {
  set_time_limit(120s)
  with_paper(editor => {
    for page, name in ["Bala", "Conwy"] {
      _ = add_place(editor, name)
      _ = write(editor, 1, page + 1, [name])
    }

    reply = simulate(() => editor.post("/issues/1/release", ""))
    is_released = editor.get("/issues/1").json_at("is_released") == "true"
    if reply.end is :status(200) { expect is_released }
    expect printed() == if is_released { ["Bala; 1: 1", "Conwy; 1: 2"] } else { [] }
  })
}
