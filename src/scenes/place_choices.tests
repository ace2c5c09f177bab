// An editor's choice about one place, and how it holds as the headings change.
import server/scenarios { kill, start }
import ../client {
  add_place, choice, choose, draft, expect_held_up, place, printed, proposal_path, proposals,
  proposed, release, volunteer, withdraw, write,
}
import ./paper { with_paper }

test "a draft's entries are proposed, and an editor answers its questions" with scenarios {
  with_paper(editor => {
    gwen = volunteer(editor, "gwen")
    article = write(gwen, 1, 3, ["Daeth côr o Gonwy", "i ganu ar Lan y môr."])
    (conwy, llan) = (add_place(editor, "Conwy"), add_place(editor, "Llan"))
    _ = add_place(editor, "Glan")

    asked = gwen.get("/articles/{article}/proposals")
    expect asked.int_at("questions") == 1
    expect asked.text_at("proposals.0.status") == "proposed"
    expect asked.text_at("proposals.0.candidates.0.mutation") == "soft"
    expect asked.text_at("proposals.1.status") == "question"
    expect asked.text_at("proposals.1.words") == "Lan"
      and asked.json_at("proposals.1.pages") == "[4]"
    expect asked.text_at("proposals.1.context") == "côr o Gonwy i ganu ar Lan y môr"
    expect asked.int_at("proposals.1.candidates.size") == 2

    question = proposal_path(gwen, article, 1)
    expect gwen.put(question, choice([llan])).status() == 403
    expect editor.put(question, choice([conwy])).status() == 400
    expect editor.put(question, choice([llan])).text_at("status") == "decided"
    expect gwen.get("/articles/{article}/proposals").int_at("questions") == 0
  })
}

test "an answer is refused if the text or the candidates have changed since it was asked"
    with scenarios {
  with_paper(editor => {
    article = write(editor, 1, 3, ["ar Lan"])
    llan = add_place(editor, "Llan")
    before_glan = proposal_path(editor, article, 0)
    _ = add_place(editor, "Glan")
    expect editor.put(before_glan, choice([llan])).text_at("error") == "stale_proposal"

    before_revision = proposal_path(editor, article, 0)
    choose(editor, article, 0, [llan])
    expect editor.put("/articles/{article}", draft(3, ["i Lan"])).status() == 200
    expect editor.put(before_revision, choice([llan])).text_at("error") == "stale_proposal"
    expect editor.get("/articles/{article}/proposals").int_at("questions") == 1
  })
}

test "a name that's edited to run into another heading's word is asked about again" with scenarios {
  with_paper(editor => {
    (glan, conwy) = (add_place(editor, "Glan"), add_place(editor, "Conwy"))
    article = write(editor, 1, 3, ["i Lan Conwy"])
    choose(editor, article, 0, [glan])
    choose(editor, article, 1, [conwy])
    expect editor.put("/headings/{glan}", place("Glan Conwy")).status() == 200
    expect_held_up(editor, 1, article)

    choose(editor, article, 0, [glan])
    release(editor, 1)
    expect printed() == ["Glan Conwy; 1: 3"]
  })
}

test "words that were turned down are asked about when their heading loses its first word"
    with scenarios {
  with_paper(editor => {
    bala = add_place(editor, "Y Bala")
    article = write(editor, 1, 1, ["Mae'r afon yn gadael y llyn wrth y bala."])
    choose(editor, article, 0, [])
    release(editor, 1)
    expect editor.put("/headings/{bala}", place("Bala")).status() == 200
    expect proposed(editor, article) == ["question: Bala"]
      and proposals(editor, article)[0].words == "bala"
    expect_held_up(editor, 1, article)
    expect printed().is_empty()

    choose(editor, article, 0, [])
    release(editor, 1)
    expect printed().is_empty()
  })
}

test "a word that was turned down is asked about when its heading gains a first word"
    with scenarios {
  with_paper(editor => {
    (rhyl, article) = (add_place(editor, "Rhyl"), write(editor, 1, 1, ["Cwch o'r enw Y Rhyl."]))
    choose(editor, article, 0, [])
    expect editor.put("/headings/{rhyl}", place("Y Rhyl")).status() == 200
    expect proposed(editor, article) == ["question: Y Rhyl"]
    expect proposals(editor, article)[0].words == "Y Rhyl"

    choose(editor, article, 0, [rhyl])
    release(editor, 1)
    expect printed() == ["Y Rhyl; 1: 1"]
  })
}

test "a heading that was accepted needs no new choice when it gains or loses a first word"
    with scenarios {
  with_paper(editor => {
    (name, renamed) = each(("Bala", "Y Bala"), ("Y Bala", "Bala"))
    (bala, rival) = (add_place(editor, name), add_place(editor, renamed))
    article = write(editor, 1, 1, ["Aeth y bws o Y Bala."])
    choose(editor, article, 0, [bala])
    expect editor.delete("/headings/{rival}").status() == 204
    expect editor.put("/headings/{bala}", place(renamed)).status() == 200
    expect proposed(editor, article) == ["proposed: {renamed}"]
  })
}

test "a new candidate is asked about, even if it's the only one left" with scenarios {
  with_paper(editor => {
    (llan, article) = (add_place(editor, "Llan"), write(editor, 1, 1, ["o Lan"]))
    choose(editor, article, 0, [llan])
    expect editor.delete("/headings/{llan}").status() == 204
    _ = add_place(editor, "Glan")
    expect proposed(editor, article) == ["question: Glan"]

    kill()
    start([])
    expect proposed(editor, article) == ["question: Glan"]
    expect proposed(editor, write(editor, 1, 1, ["o Lan"])) == ["proposed: Glan"]
  })
}

test "a later choice about a name's first word ends what was accepted for the rest" with scenarios {
  with_paper(editor => {
    (craig, article) = (add_place(editor, "Ysgol y Graig"), write(editor, 1, 1, ["Ysgol y Graig"]))
    choose(editor, article, 0, [craig])
    expect editor.put("/headings/{craig}", place("Craig")).status() == 200
    expect proposed(editor, article) == ["proposed: Craig"]

    ysgol = add_place(editor, "Ysgol")
    expect proposed(editor, article) == ["question: Ysgol", "proposed: Craig"]
    expect proposals(editor, article).map(it => it.words) == ["Ysgol", "Graig"]
    choose(editor, article, 0, [ysgol])
    expect proposed(editor, article) == ["decided: Ysgol", "question: Craig"]

    choose(editor, article, 1, [craig])
    release(editor, 1)
    expect printed() == ["Craig; 1: 1", "Ysgol; 1: 1"]
  })
}

test "a heading that's deleted and added again is asked about until the draft's pages change"
    with scenarios {
  with_paper(editor => {
    (llan, article) = (add_place(editor, "Llan"), write(editor, 1, 1, ["o Lan"]))
    choose(editor, article, 0, [llan])
    expect editor.delete("/headings/{llan}").status() == 204
    _ = add_place(editor, "Llan")
    expect proposed(editor, article) == ["question: Llan"]

    expect editor.put("/articles/{article}", draft(1, ["o Lan"], "Taith")).status() == 200
    expect proposed(editor, article) == ["question: Llan"]
    expect editor.put("/articles/{article}", draft(1, ["i Lan"], "Taith")).status() == 200
    expect proposed(editor, article) == ["proposed: Llan"]
  })
}

test "correcting a published article forgets the choices at its places" with scenarios {
  with_paper(editor => {
    (_, article) = (add_place(editor, "Garth"), write(editor, 1, 1, ["arth"]))
    choose(editor, article, 0, [])
    release(editor, 1)
    withdraw(editor, article)
    expect proposed(editor, write(editor, 1, 1, ["arth wen"])) == ["proposed: Garth"]
  })
}
