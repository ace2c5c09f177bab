// The index as a reader gets it: its order, its references and its search.
import json
import server/scenarios { anonymous }
import ../client {
  add_place, choose, dropping_names, names_found, place, place_with, printed, proposed, release,
  write,
}
import ../welsh
import ./paper { with_paper, with_server }

test "a new paper's index is empty" with scenarios {
  with_server(() => { expect printed("/index?q=conwy").is_empty() })
}

test "equal names go by their qualifiers, and so do the references to them" with scenarios {
  with_paper(editor => {
    ids = ["Llŷn", "Chwilog", "Lôn", "Conwy"].map(qualifier => {
      heading = json.object()
        .put("name", "Llanfair")
        .put("kind", "place")
        .put("qualifier", qualifier)
        .put("see_from", ["St Mary"])
      editor.post("/headings", heading.finish()).text_at("id")
    })

    expect editor.post("/headings", place_with("Eglwys", "see_also", ids)).status() == 201
    others = [add_place(editor, "Llanfair Bach"), add_place(editor, "Llanfair")]
    article = write(editor, 1, 1, ["Llanfair Bach. St Mary. Eglwys"])
    choose(editor, article, 0, ids + others)
    choose(editor, article, 1, ids)
    release(editor, 1)

    in_order = ["Conwy", "Chwilog", "Lôn", "Llŷn"].map(qualifier => "Llanfair ({qualifier})")
    expect printed()
      == ["Eglwys; 1: 1; see also {in_order.join("; see also ")}", "Llanfair; 1: 1"]
        + in_order.map(name => "{name}; 1: 1")
        + ["Llanfair Bach; 1: 1"]
        + in_order.map(name => "St Mary, see {name}")
  })
}

test "another name gets its line once a published article uses it" with scenarios {
  with_paper(editor => {
    eryri = editor.post("/headings", place_with("Eryri", "see_from", ["Snowdonia"])).text_at("id")
    _ = write(editor, 1, 1, ["Eryri"])
    _ = write(editor, 2, 1, ["Snowdonia"])
    release(editor, 1)
    expect printed() == ["Eryri; 1: 1"]
    release(editor, 2)
    expect printed() == ["Eryri; 1: 1; 2: 1", "Snowdonia, see Eryri"]

    expect editor.put("/headings/{eryri}", dropping_names(place("Eryri"))).status() == 200
    expect printed() == ["Eryri; 1: 1; 2: 1"]
  })
}

test "a see also is shown only while it leads to pages" with scenarios {
  with_paper(editor => {
    targets = [add_place(editor, "Llyn"), add_place(editor, "Lôn")]
    expect editor.post("/headings", place_with("Bala", "see_also", targets)).status() == 201
    _ = write(editor, 1, 1, ["Bala"])
    _ = write(editor, 2, 1, ["Llyn, Lôn"])
    release(editor, 1)
    expect printed() == ["Bala; 1: 1"]
    expect not anonymous().get("/index").contains(targets[0])

    release(editor, 2)
    expect printed()[0] == "Bala; 1: 1; see also Lôn; see also Llyn"
    expect editor.delete("/headings/{targets[1]}").status() == 204
    expect printed() == ["Bala; 1: 1; see also Llyn", "Llyn; 2: 1"]
  })
}

test "a search knows mutations, accents and pairs of letters" with scenarios {
  with_paper(editor => {
    for name in ["Caerdydd", "Ynys Môn", "Lôn", "Llanelli", "Gardd", "Caernarfon"] {
      _ = add_place(editor, name)
    }

    school = `{"name":"Ysgol","kind":"subject","forms":["ysgolion"],"see_from":["Coleg"]}`
    expect editor.post("/headings", school).status() == 201
    _ = write(editor, 1, 1, ["Caerdydd, Ynys Môn, Lôn, Llanelli, gardd, coleg"])
    release(editor, 1)

    expect names_found("q={each("Nghaerdydd", "gaerdydd", "CAER")}") == "Caerdydd"
    expect names_found("q={each("fon", "M%C3%B4n+ynys")}") == "Ynys Môn"
    expect names_found("q=ardd") == "Gardd"
    expect names_found("q={each("a", "Gaernarfon", "ysgolion", "ynys+lon")}") == ""
    expect names_found("letter=l") == "Lôn" and names_found("letter=Ll") == "Llanelli"
    expect names_found("kind=subject") == "Coleg, see Ysgol | Ysgol"
    expect names_found("letter=y&kind=place&q=y") == "Ynys Môn"
    expect anonymous().get("/index?letter=lll").status() == 400
  })
}

test "a search ignores an accent that the alphabet lacks, and a match doesn't" with scenarios {
  with_paper(editor => {
    _ = add_place(editor, "São Paulo")
    _ = write(editor, 1, 1, ["São Paulo"])
    release(editor, 1)
    for typed in ["sao", "SÃO", "são pau"] {
      expect names_found("q={typed.percent_encode()}") == "São Paulo"
    }

    expect proposed(editor, write(editor, 2, 1, ["Sao Paulo"])).is_empty()
  })
}

// Without its case, ß is ss, and the ligature ﬀ is ff.
test "readers still get the index after a mutation that folds to many characters" with scenarios {
  with_paper(editor => {
    _ = add_place(editor, "Conwy")
    _ = write(editor, 1, 1, ["Conwy"])
    release(editor, 1)
    to = each("ßßß", "ﬀﬀﬀ", "ŉ")
    expect editor.put("/mutations", welsh.mutations_json().replace("ngh", to)).status() == 204
    expect anonymous().get("/index").status() == 200
    expect printed() == ["Conwy; 1: 1"]
  })
}

test "a letter that folds to many characters has its place in the index" with scenarios {
  with_paper(editor => {
    expect editor.put("/alphabet", `{"letters":["ﬃﬃ","a","f","i"]}`).status() == 204
    for name in ["a", "ﬃﬃ"] { _ = add_place(editor, name) }
    _ = write(editor, 1, 1, ["a ﬃﬃ"])
    release(editor, 1)
    expect printed() == ["ﬃﬃ; 1: 1", "a; 1: 1"]
  })
}
