// These tests find each route by themselves, and try it as a reader and as each of the team.
import json
import server/access_test { Customer }
import server/request_search
import server/scenarios { anonymous }
import server/two_worlds
import ../client {
  add_place, choose, choose_standing, draft, log_in, naming, place_with, release, volunteer,
  withdraw, write,
}
import ../welsh
import ./paper { set_up_paper, with_paper, with_server }

// This shows the next two tests one request that works for each route, and passes through every
// status of an article.
fn set_up_team(name: Str) -> Customer {
  editor = log_in("eleri")
  writer = volunteer(editor, name)
  heading = editor.post("/headings", place_with(name, "see_from", ["Hen {name}"])).text_at("id")
  related = ["Ysgol", "Capel"].map(kind => add_place(editor, "{kind} {name}"))
  expect editor.post("/headings", place_with("Neuadd {name}", "see_also", related)).status() == 201
  expect editor.put("/alphabet", welsh.alphabet_json()).status() == 204
  published = write(writer, 1, 1, ["Hen {name}"])
  choose(editor, published, 0, [heading])
  _ = choose_standing(editor, published, 0, [heading])
  withdraw(editor, write(writer, 1, 2, [name]))
  both = naming([(published, 1), (write(writer, 1, 3, [name]), 1)])
  expect editor.post("/issues/1/release", both).status() == 200
  release(editor, 1)
  _ = write(writer, 2, 1, [name])
  Customer {
    people: [editor, writer],
    refused: [
      (
        writer,
        "POST PUT DELETE /* except /login /logout /password /issues/:number/articles /articles/:id",
      ),
      (writer, "GET /members"),
    ],
  }
}

fn with_tables(scene: fn()) { with_paper(_ => scene()) }

test "readers and volunteers are kept to their own routes" with scenarios {
  set_time_limit(5m)

  // The team shares everything, and the index is there for anyone to read.
  access_test.run(with_tables, set_up_team, [
    :shared("/*"),
    :shared_reply("GET /index"),
    :shared_reply("GET /index/:id"),
  ])
}

test "no sequence of requests breaks a rule" (seed: request_search.Seed) with scenarios {
  set_time_limit(5m)
  request_search.run(with_tables, seed, set_up_team)
}

// Each of these runs in two worlds, of which only one has the secret. A reader then tries every
// route, and has to be sent the same bytes in both.
test "a reader can't tell that there's a draft, or a heading or a name that was added for one"
    with scenarios {
  set_time_limit(120s)
  two_worlds.run(with_server, worlds => {
    editor = set_up_paper()
    bala = add_place(editor, "Bala")
    _ = write(editor, 1, 1, ["Bala"])
    release(editor, 1)
    _ = worlds.secretly(owner: editor, outsiders: [anonymous()], () => {
      secret = add_place(editor, "Tryweryn")
      heading = json.object()
        .put("name", "Bala")
        .put("kind", "place")
        .put("forms", ["Celyn"])
        .put("see_from", ["Penllyn"])
        .put("see_also", [secret])
      expect editor.put("/headings/{bala}", heading.finish()).status() == 200
      article = editor.post("/issues/1/articles", draft(2, ["Bala, Celyn, Penllyn a Thryweryn"]))
      _ = choose_standing(editor, article.text_at("id"), 0, [])
      article
    })

    worlds.also_get(["/index?q=celyn", "/index?q=penllyn", "/index?letter=t", "/index?limit=1"])
  })
}

test "a reader can't tell that there was an article, once it's withdrawn" with scenarios {
  set_time_limit(120s)
  two_worlds.run(with_server, worlds => {
    editor = set_up_paper()
    secret = add_place(editor, "Tryweryn")
    expect editor.post("/headings", place_with("Bala", "see_also", [secret])).status() == 201
    _ = write(editor, 1, 1, ["Bala"])
    release(editor, 1)
    _ = worlds.secretly(owner: editor, outsiders: [anonymous()], () => {
      article = write(editor, 1, 2, ["Bala a Thryweryn"])
      release(editor, 1)
      editor.post("/articles/{article}/withdraw", "")
    })

    worlds.also_get(["/index?q=tryweryn", "/index?limit=1"])
  })
}
