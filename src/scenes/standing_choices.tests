// Standing choices, and how they rank beside choices about one place.
import server/scenarios { anonymous, kill, start }
import ../client {
  add_place, answers, choice, choose, choose_standing, draft, expect_held_up, listed_standing,
  place_with, printed, proposal_path, proposals, proposed, release, standing_choice, volunteer,
  write,
}
import ./paper { with_paper }

test "a wording keeps its newest standing choice, which outlives its article and a restart"
    with scenarios {
  with_paper(editor => {
    (llan, glan) = (add_place(editor, "Llan"), add_place(editor, "Glan"))
    _ = add_place(editor, "Garth")
    article = write(editor, 1, 1, ["Lan, arth, La-\nn, lan, Llan"])
    replaced = choose_standing(editor, article, 0, [llan])
    _ = choose_standing(editor, article, 1, [])
    _ = choose_standing(editor, article, 2, [glan])
    last = choose_standing(editor, article, 3, [llan, glan])
    choose(editor, article, 4, [llan])
    expect editor.delete("/articles/{article}").status() == 204

    kill()
    start([])
    expect listed_standing(editor) == ["arth: -Garth", "Lan: +Glan -Llan", "lan: +Glan +Llan"]
    next = editor.get("/standing-choices?limit=2").text_at("next")
    expect listed_standing(editor, "/standing-choices?limit=2&cursor={next}")
      == ["lan: +Glan +Llan"]
    expect editor.delete("/standing-choices/{replaced}").status() == 404
    expect editor.delete("/standing-choices/{last}").status() == 204
    expect listed_standing(editor) == ["arth: -Garth", "Lan: +Glan -Llan"]

    expect editor.delete("/headings/{glan}").status() == 204
    expect listed_standing(editor) == ["arth: -Garth", "Lan: -Llan"]
    expect editor.delete("/headings/{llan}").status() == 204
    expect listed_standing(editor) == ["arth: -Garth"]
  })
}

test "volunteers read standing choices, and only editors make or delete them" with scenarios {
  with_paper(editor => {
    (gwen, garth) = (volunteer(editor, "gwen"), add_place(editor, "Garth"))
    article = write(gwen, 1, 1, ["arth"])
    id = choose_standing(editor, article, 0, [])
    expect gwen.put(proposal_path(gwen, article, 0), standing_choice([garth])).status() == 403
    expect gwen.delete("/standing-choices/{id}").status() == 403
    expect listed_standing(gwen) == ["arth: -Garth"]
    expect anonymous().get("/standing-choices").status() == 401
    expect editor.delete("/standing-choices/nothing").status() == 404
  })
}

test "an answer that gets an error makes no standing choice" with scenarios {
  with_paper(editor => {
    (article, llan) = (write(editor, 1, 1, ["Lan"]), add_place(editor, "Llan"))
    path = proposal_path(editor, article, 0)
    expect editor.put(path, standing_choice([add_place(editor, "Bala")])).status() == 400
    _ = add_place(editor, "Glan")
    expect editor.put(path, standing_choice([llan])).text_at("error") == "stale_proposal"
    expect listed_standing(editor).is_empty()
  })
}

test "part of a broken word takes no standing choice, and makes none" with scenarios {
  with_paper(editor => {
    caer = add_place(editor, "Caer")
    article = write(editor, 1, 1, ["i Gaer", "i Gaer-\nnarfon"])
    _ = choose_standing(editor, article, 0, [caer])
    expect proposed(editor, article) == ["decided: Caer", "question: Caer"]

    reply = editor.put(proposal_path(editor, article, 1), standing_choice([]))
    expect reply.status() == 409 and reply.text_at("error") == "broken_word"
    expect proposed(editor, article) == ["decided: Caer", "question: Caer"]
    expect listed_standing(editor) == ["Gaer: +Caer"]
    choose(editor, article, 1, [])
  })
}

test "a standing choice answers its wording in every article and issue" with scenarios {
  with_paper(editor => {
    school = add_place(editor, "Ysgol Bethel")
    _ = add_place(editor, "Bethel")
    first = write(editor, 1, 1, ["Ysgol Bethel. Ysgol Bethel."])
    second = write(editor, 1, 2, ["Ysgol\nBethel. Capel Bethel."])
    expect editor.get("/issues/1/questions").int_at("total") == 3
    id = choose_standing(editor, first, 0, [school])
    expect editor.get("/issues/1/questions").body == `{"total":0,"questions":[]}`
    expect answers(editor, first) == ["decided", id] and answers(editor, second) == [id, "proposed"]
    release(editor, 1)
    expect printed() == ["Bethel; 1: 2", "Ysgol Bethel; 1: 1–2"]

    kill()
    start([])
    later = write(editor, 2, 1, ["Ysgol Be-\nthel. ysgol Bethel. Hysgol Bethel."])
    expect answers(editor, later) == [id, "question", "question"]
  })
}

test "a name that's broken at its own hyphen is another wording" with scenarios {
  with_paper(editor => {
    _ = add_place(editor, "Pen-y-bont")
    article = write(editor, 1, 1, ["Pen-y-bont. Pen-y-bont. Pen-y-\nbont."])
    id = choose_standing(editor, article, 0, [])
    expect answers(editor, article) == ["decided", id, "proposed"]
  })
}

test "a standing choice turns a word down, until it's deleted and the issue is released again"
    with scenarios {
  with_paper(editor => {
    _ = add_place(editor, "Garth")
    article = write(editor, 1, 1, ["arth", "arth", "i Arth"])
    id = choose_standing(editor, article, 0, [])
    expect answers(editor, article) == ["decided", id, "proposed"]
    release(editor, 1)
    expect printed() == ["Garth; 1: 3"]

    expect editor.delete("/standing-choices/{id}").status() == 204
    expect answers(editor, article) == ["decided", "proposed", "proposed"]
    expect printed() == ["Garth; 1: 3"]
    release(editor, 1)
    expect printed() == ["Garth; 1: 2–3"]
  })
}

test "a choice about one place outranks a standing choice, older or newer" with scenarios {
  with_paper(editor => {
    (llan, glan) = (add_place(editor, "Llan"), add_place(editor, "Glan"))
    article = write(editor, 1, 1, ["Lan", "Lan", "Lan"])
    choose(editor, article, 1, [glan])
    _ = choose_standing(editor, article, 0, [llan])
    release(editor, 1)
    expect printed() == ["Glan; 1: 2", "Llan; 1: 1, 3"]

    _ = choose_standing(editor, article, 1, [glan])
    expect listed_standing(editor) == ["Lan: +Glan -Llan"]
    release(editor, 1)
    expect printed() == ["Glan; 1: 2–3", "Llan; 1: 1"]

    reply = editor.put(proposal_path(editor, article, 2), choice([llan]))
    expect reply.text_at("status") == "decided" and not reply.contains("standing_choice")
    release(editor, 1)
    expect printed() == ["Glan; 1: 2", "Llan; 1: 1, 3"]
  })
}

test "a place that's being asked about again takes no standing choice" with scenarios {
  with_paper(editor => {
    (article, llan) = (write(editor, 1, 1, ["Lan, Lan, Lan"]), add_place(editor, "Llan"))
    choose(editor, article, 0, [llan])
    id = choose_standing(editor, article, 1, [add_place(editor, "Glan")])
    expect answers(editor, article) == ["question", "decided", id]
  })
}

test "a new candidate brings the question back, and a deleted one drops out" with scenarios {
  with_paper(editor => {
    (llan, glan) = (add_place(editor, "Llan"), add_place(editor, "Glan"))
    article = write(editor, 1, 1, ["Lan", "Lan"])
    id = choose_standing(editor, article, 0, [llan])
    release(editor, 1)
    lan = add_place(editor, "Lan")
    expect printed() == ["Llan; 1: 1–2"] and answers(editor, article) == ["question", "question"]
    expect editor.get("/issues/1/questions").int_at("total") == 2
    expect_held_up(editor, 1, article)

    for heading in [lan, llan] { expect editor.delete("/headings/{heading}").status() == 204 }
    expect answers(editor, article) == ["decided", id]
    expect not proposals(editor, article)[1].candidates[0].is_accepted
    release(editor, 1)
    expect printed().is_empty()
    expect editor.delete("/headings/{glan}").status() == 204
    expect listed_standing(editor).is_empty()
  })
}

test "standing choices answer a revised draft, unless that would reverse an editor" with scenarios {
  with_paper(editor => {
    (llan, glan) = (add_place(editor, "Llan"), add_place(editor, "Glan"))
    (garth, gwen) = (add_place(editor, "Garth"), volunteer(editor, "gwen"))
    first = write(editor, 1, 1, ["Lan, arth"])
    ids: List<Text> = [
      choose_standing(editor, first, 0, [llan]),
      choose_standing(editor, first, 1, []),
    ]
    expect editor.delete("/articles/{first}").status() == 204

    second = write(gwen, 1, 1, ["o Lan, arth"])
    expect answers(editor, second) == ids
    expect gwen.put("/articles/{second}", draft(2, ["o Lan, arth"])).status() == 200
    expect answers(editor, second) == ids

    choose(editor, second, 0, [glan])
    choose(editor, second, 1, [garth])
    expect gwen.put("/articles/{second}", draft(2, ["o Lan, arth fawr"])).status() == 200
    expect answers(editor, second) == ["question", "question"]
    expect_held_up(editor, 1, second)
  })
}

test "a standing refusal is asked about where a new form takes in its wording" with scenarios {
  with_paper(editor => {
    bala = add_place(editor, "Bala")
    _ = choose_standing(editor, write(editor, 1, 1, ["wrth y bala"]), 0, [])
    article = write(editor, 2, 1, ["wrth y bala", "Aeth i'r Bala."])
    release(editor, 2)
    expect printed() == ["Bala; 2: 2"]

    expect editor.put("/headings/{bala}", place_with("Bala", "forms", ["Y Bala"])).status() == 200
    expect answers(editor, article) == ["question", "proposed"]
    expect proposals(editor, article)[0].words == "y bala"
      and proposals(editor, article)[1].words == "Bala"
    expect_held_up(editor, 2, article)

    id = choose_standing(editor, article, 0, [])
    release(editor, 2)
    expect printed() == ["Bala; 2: 2"]
    later = write(editor, 1, 1, ["wrth y bala"])
    expect answers(editor, later) == [id]
    expect not proposals(editor, later)[0].candidates[0].is_accepted
  })
}

test "a standing refusal is asked about once the longer heading that was chosen has gone"
    with scenarios {
  with_paper(editor => {
    (bangor, longer) = (add_place(editor, "Bangor"), add_place(editor, "Bangor-is-y-coed"))
    id = choose_standing(editor, write(editor, 1, 1, ["Bangor-is-y-coed"]), 0, [longer])
    article = write(editor, 2, 1, ["Rasys Bangor-is-y-coed.", "Gorsaf Bangor."])
    release(editor, 2)
    expect editor.delete("/headings/{longer}").status() == 204

    kill()
    start([])
    expect proposed(editor, article) == ["question: Bangor", "proposed: Bangor"]
    expect editor.get("/issues/2/questions").int_at("total") == 1
    expect printed() == ["Bangor; 2: 2"]

    match each(0..3) {
      0 => choose(editor, article, 0, [bangor])
      1 => { _ = choose_standing(editor, article, 1, [bangor]) }
      else => expect editor.delete("/standing-choices/{id}").status() == 204
    }

    release(editor, 2)
    expect printed() == ["Bangor; 2: 1–2"]
  })
}

test "a standing refusal reaches its wording over a break, unless that's at the name's own hyphen"
    with scenarios {
  with_paper(editor => {
    (_, longer) = (add_place(editor, "Bangor"), add_place(editor, "Bangor-is-y-coed"))
    _ = choose_standing(editor, write(editor, 1, 1, ["Bangor-is-y-coed"]), 0, [longer])
    expect editor.delete("/headings/{longer}").status() == 204
    for text in ["Bangor is y coed", "Bangor-is-y-co-\ned"] {
      expect proposed(editor, write(editor, 1, 1, [text])) == ["question: Bangor"]
    }

    for text in ["Bangor-is-\ny-coed", "Bangor\n\nis y coed"] {
      expect proposed(editor, write(editor, 1, 1, [text])) == ["proposed: Bangor"]
    }
  })
}

test "a choice at one place overrules a standing refusal there, and nowhere else" with scenarios {
  with_paper(editor => {
    bala = add_place(editor, "Bala")
    _ = choose_standing(editor, write(editor, 1, 1, ["wrth y bala"]), 0, [])
    expect editor.put("/headings/{bala}", place_with("Bala", "forms", ["Y Bala"])).status() == 200
    article = write(editor, 2, 1, ["y bala", "y Bala", "y fala"])
    expect answers(editor, article) == ["question", "proposed", "proposed"]

    choose(editor, article, 0, [bala])
    release(editor, 2)
    expect printed() == ["Bala; 2: 1–3"]
    expect answers(editor, write(editor, 1, 1, ["y bala"])) == ["question"]
  })
}
