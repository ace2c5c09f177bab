// These tests run the real server on a simulated network, disk and clock.
import json
import server/scenarios { TestClient, anonymous, as_user, kill, start }

fn with_server(scene: fn()) {
  scenarios.run(main, settings: ["EDITOR_NAME=eleri", "EDITOR_PASSWORD=cyfrinair eleri"], scene)
}

fn log_in(name: Str) -> TestClient {
  login = json.object().put("name", name).put("password", "cyfrinair {name}").finish()
  as_user(name).with_login(anonymous().post("/login", login))
}

test "an editor opens an issue, which outlasts a crash" with scenarios {
  with_server(() => {
    editor = log_in("eleri")
    expect anonymous().put("/issues/1", `{"title":"Ionawr"}`).status() == 401
    expect editor.put("/issues/1", `{"title":" "}`).status() == 400
    expect editor.put("/issues/1", `{"title":"Ionawr"}`).status() == 201

    kill()
    start([])
    expect editor.put("/issues/1", `{"title":"Ionawr 2027"}`).status() == 200
  })
}
