// How each scene begins. The tests in this folder run the real server on a simulated network, disk
// and clock, and make their requests through ../client.tests.
import server/scenarios { TestClient }
import ../client { log_in }
import ../main
import ../welsh

pub fn with_server(scene: fn()) {
  settings = ["EDITOR_NAME=eleri", "EDITOR_PASSWORD=cyfrinair eleri"]
  scenarios.run(main.main, settings: settings, scene)
}

// Gives the paper the sample tables and issues 1 and 2, and returns its editor.
pub fn set_up_paper() -> TestClient {
  editor = log_in("eleri")
  expect editor.put("/alphabet", welsh.alphabet_json()).status() == 204
  expect editor.put("/mutations", welsh.mutations_json()).status() == 204
  expect editor.put("/issues/1", `{"title":"Ionawr"}`).status() == 201
  expect editor.put("/issues/2", `{"title":"Chwefror"}`).status() == 201
  editor
}

pub fn with_paper(scene: fn(TestClient)) { with_server(() => scene(set_up_paper())) }
