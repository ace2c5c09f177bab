// Members, their roles and their passwords.
import server/scenarios { anonymous }
import ../client { add_member, log_in }
import ./paper { with_server }

test "editors add and remove members, and volunteers can't" with scenarios {
  with_server(() => {
    editor = log_in("eleri")
    id = add_member(editor, "gwen", "volunteer")
    gwen = log_in("gwen")
    expect editor.get("/members").text_at("members.1.role") == "volunteer"
    expect gwen.put("/issues/1", `{"title":"Ionawr"}`).status() == 403
    expect gwen.post("/members", `{"name":"x","password":"cyfrinair x","role":"editor"}`).status()
      == 403

    expect editor.delete("/members/{id}").status() == 204
    expect editor.delete("/members/{id}").status() == 404
    expect gwen.post("/logout", "").status() == 401
  })
}

test "a member changes the password that they were given" with scenarios {
  with_server(() => {
    change = `{"password":"cyfrinair eleri","new_password":"un arall i mi"}`
    expect log_in("eleri").post("/password", change).status() == 200
    expect anonymous().post("/login", `{"name":"eleri","password":"cyfrinair eleri"}`).status()
      == 401
    expect anonymous().post("/login", `{"name":"eleri","password":"un arall i mi"}`).status() == 200
  })
}
