// How lines, pages and hyphens bear on what's proposed.
import server/scenarios
import ../client {
  add_place, choose, draft, expect_held_up, place_with, printed, proposals, proposed, release,
  write,
}
import ./paper { with_paper }

test "a name stops at a blank line at a page's top or bottom, and at an empty page" with scenarios {
  with_paper(editor => {
    _ = add_place(editor, "Ysgol Bethel")
    expect proposed(editor, write(editor, 1, 1, ["Ysgol\n\n", "Bethel"])).is_empty()
    expect proposed(editor, write(editor, 1, 1, ["Ysgol", "\n\nBethel"])).is_empty()
    apart = draft(1, ["Ysgol", "", "Bethel"]).replace(`"number":3`, `"number":9`)
    expect proposed(editor, editor.post("/issues/1/articles", apart).text_at("id")).is_empty()

    article = write(editor, 1, 1, ["Ysgol\n", "Bethel"])
    expect proposed(editor, article) == ["proposed: Ysgol Bethel"]
    expect proposals(editor, article)[0].pages == [1, 2]
  })
}

test "a word that's broken over a line is a question between its part and its whole"
    with scenarios {
  with_paper(editor => {
    _ = add_place(editor, "Caer")
    whole = add_place(editor, "Caernarfon")
    article = write(editor, 1, 3, ["i Gaer{each("-\n", "\u{ad}\n", "-\r\n")}narfon"])
    expect proposed(editor, article) == ["question: Caer, Caernarfon"]
    expect_held_up(editor, 1, article)

    choose(editor, article, 0, [whole])
    release(editor, 1)
    expect printed() == ["Caernarfon; 1: 3"]
  })
}

test "with one heading, the whole of a broken word is proposed, and a part is a question"
    with scenarios {
  with_paper(editor => {
    article = write(editor, 1, 3, ["i Gaer-\nnarfon"])
    whole = add_place(editor, "Caernarfon")
    expect proposed(editor, article) == ["proposed: Caernarfon"]

    expect editor.delete("/headings/{whole}").status() == 204
    _ = add_place(editor, "Caer")
    expect proposed(editor, article) == ["question: Caer"]
    expect proposed(editor, write(editor, 1, 3, ["i Gaer-narfon"])) == ["proposed: Caer"]
  })
}

test "a longer name may be broken at its own hyphen, or in a word that goes over the page"
    with scenarios {
  with_paper(editor => {
    for name in ["Ysgol Bethel", "Pen-y-bont"] { _ = add_place(editor, name) }
    article = write(editor, 1, 3, ["Pen-y-\nbont ac Ysgol Be-", "thel"])
    expect proposed(editor, article) == ["proposed: Pen-y-bont", "proposed: Ysgol Bethel"]
    release(editor, 1)
    expect printed() == ["Pen-y-bont; 1: 3", "Ysgol Bethel; 1: 3–4"]
  })
}

test "blank lines, a form feed or an empty page don't stop a break between pages" with scenarios {
  with_paper(editor => {
    _ = add_place(editor, "Caer")
    whole = add_place(editor, "Caergybi")
    (between, pages) =
      each(("\n\u{c}|", "1–2"), ("\n\n|", "1–2"), ("|\n\n", "1–2"), ("\n\u{c}||", "1, 3"))
    article = write(editor, 1, 1, "Aeth y bws i Gaer-{between}gybi ddoe.".split('|').list())
    expect proposed(editor, article) == ["question: Caer, Caergybi"]
    expect_held_up(editor, 1, article)

    choose(editor, article, 0, [whole])
    release(editor, 1)
    expect printed() == ["Caergybi; 1: {pages}"]
  })
}

test "a blank line within a page stops a name only where there's no break" with scenarios {
  with_paper(editor => {
    for name in ["Caer", "Pen-y-bont", "Prifysgol Bangor"] { _ = add_place(editor, name) }
    expect proposed(editor, write(editor, 1, 1, ["i Gaer-\n\ngybi"])) == ["question: Caer"]
    expect proposed(editor, write(editor, 1, 1, ["Pen-y-\n\nbont"])) == ["proposed: Pen-y-bont"]
    expect proposed(editor, write(editor, 1, 1, ["Prifysgol\n\nBangor"])).is_empty()
  })
}

test "a form feed by itself is one line end, and a pilcrow is punctuation" with scenarios {
  with_paper(editor => {
    _ = add_place(editor, "Prifysgol Bangor")
    for text in ["Prifysgol\u{c}Bangor", "Prifysgol-\n\u{c}Bangor"] {
      expect proposed(editor, write(editor, 1, 1, [text])) == ["proposed: Prifysgol Bangor"]
    }

    for text in ["Prifysgol\n\u{c}Bangor", "Prifysgol ¶ Bangor"] {
      expect proposed(editor, write(editor, 1, 1, [text])).is_empty()
    }
  })
}

test "part of a hyphenated name or a web address is proposed, until the whole has a heading"
    with scenarios {
  with_paper(editor => {
    for name in ["Pont", "Bangor"] { _ = add_place(editor, name) }
    article = write(editor, 1, 1, ["Pen-y-bont, www.bangor.ac.uk"])
    expect proposed(editor, article) == ["proposed: Pont", "proposed: Bangor"]

    for name in ["Pen-y-bont", "bangor.ac.uk"] { _ = add_place(editor, name) }
    expect proposed(editor, article)
      == ["question: Pen-y-bont, Pont", "question: Bangor, bangor.ac.uk"]
  })
}

test "a spelling with a caret or en dashes is found only once it's a form" with scenarios {
  with_paper(editor => {
    (name, typed) = each(("Glyndŵr", "Glyndw^r"), ("Pen-y-bont", "Pen–y–bont"))
    (id, article) = (add_place(editor, name), write(editor, 1, 1, [typed]))
    expect proposed(editor, article).is_empty()
    expect editor.put("/headings/{id}", place_with(name, "forms", [typed])).status() == 200
    expect proposed(editor, article) == ["proposed: {name}"]
  })
}
