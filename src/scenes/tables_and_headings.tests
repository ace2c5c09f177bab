// What editors supply: the two tables, and the headings.
import server/scenarios { anonymous }
import ../client { add_place, log_in, place, place_with, write }
import ../welsh
import ./paper { with_server }

test "an editor supplies both tables, and a bad one changes nothing" with scenarios {
  with_server(() => {
    editor = log_in("eleri")
    expect editor.get("/alphabet").status() == 404
    expect editor.put("/alphabet", welsh.alphabet_json()).status() == 204
    expect editor.put("/mutations", welsh.mutations_json()).status() == 204

    expect editor.put("/alphabet", `{"letters":["a","b","a"]}`).text_at("field") == "letters[2]"
    expect editor.put("/mutations", `{"mutations":[{"name":"soft","from":"","to":"b"}]}`).status()
      == 400
    expect editor.get("/alphabet").text_at("letters.3") == "ch"
    expect editor.get("/mutations").text_at("mutations.0.from") == "p"
    expect anonymous().get(each("/alphabet", "/mutations")).status() == 401
  })
}

test "nothing is proposed until both tables are there" with scenarios {
  with_server(() => {
    editor = log_in("eleri")
    expect editor.put("/issues/1", `{"title":"Ionawr"}`).status() == 201
    expect editor.put("/alphabet", welsh.alphabet_json()).status() == 204
    article = write(editor, 1, 1, ["Conwy"])
    expect editor.get("/articles/{article}/proposals").text_at("error") == "no_tables"
    expect editor.get("/issues/1/questions").text_at("error") == "no_tables"
    expect editor.get(each("/issues/2/questions", "/articles/a/proposals")).status() == 404
  })
}

test "two headings of one name need a qualifier" with scenarios {
  with_server(() => {
    editor = log_in("eleri")
    _ = add_place(editor, "Pen-y-bont")
    expect editor.post("/headings", place("PEN Y BONT")).text_at("error") == "same_heading"
    expect editor.post("/headings", `{"name":"Pen-y-bont","kind":"place","qualifier":"Môn"}`)
        .status()
      == 201
    expect editor.post("/headings", place("?!")).status() == 400
    expect editor.post("/headings", `{"name":"Côr","kind":"subject","forms":["côr"]}`).status()
      == 400
    expect editor.get("/headings").int_at("headings.size") == 2
  })
}

test "a heading refers only to other headings that exist" with scenarios {
  with_server(() => {
    editor = log_in("eleri")
    (bala, tegid) = (add_place(editor, "Bala"), add_place(editor, "Llyn Tegid"))
    for wrong in [bala, "nothing"] {
      expect editor.put("/headings/{bala}", place_with("Bala", "see_also", [wrong])).status() == 400
    }

    expect editor.put("/headings/{bala}", place_with("Bala", "see_also", [tegid])).status() == 200
    expect editor.delete("/headings/{tegid}").status() == 204
    expect editor.get("/headings/{tegid}").status() == 404
    expect editor.get("/headings/{bala}").json_at("see_also") == "[]"
  })
}
