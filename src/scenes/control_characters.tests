// What a title or a name may have in it.
import json
import server/scenarios { TestClient }
import ../client { add_place, draft, expect_bad_field, place, place_with, volunteer, write }
import ./paper { with_paper }

test "a title or a heading can't have a control character, and a page's text can" with scenarios {
  with_paper(editor => {
    expect_bad_field(editor.post("/issues/1/articles", draft(1, ["Un"], "Ffair\u{0}")), "title")
    expect_bad_field(editor.put("/issues/1", `{"title":"Ionawr\n2027"}`), "title")
    expect_bad_field(editor.post("/headings", place("Y \u{202e}Bala")), "name")
    expect_bad_field(editor.post("/headings", place_with("Bala", "forms", ["Y\tBala"])), "forms[0]")
    allowed = draft(1, ["Un\tdau\u{0}"], "Côr “Y Wawr” a'r ŵyn")
    expect editor.post("/issues/1/articles", allowed).status() == 201
  })
}

// Sends this text as each title and name that a route takes, and returns each field and its reply.
fn send_as_labels(
  editor: TestClient,
  article: Str,
  heading: Str,
  text: Str,
) -> List<(Text, scenarios.Reply)> {
  var sent: List<(Text, scenarios.Reply)> = [
    ("title", editor.put("/issues/1", json.object().put("title", text).finish())),
    ("title", editor.post("/issues/1/articles", draft(1, ["Un"], text))),
    ("title", editor.put("/articles/{article}", draft(1, ["Un"], text))),
  ]

  for (field, body) in [
    ("name", place(text)),
    ("qualifier", place("Bala").replace("}", ",\"qualifier\":{json.quote(text)}}")),
    ("forms[1]", place_with("Conwy", "forms", ["Aberconwy", text])),
    ("see_from[1]", place_with("Eryri", "see_from", ["Snowdonia", text])),
  ] {
    sent.push((field, editor.put("/headings/{heading}", body)))
    sent.push((field, editor.post("/headings", body.replace("place", "subject"))))
  }

  sent
}

// The first and the last of each range of control characters.
const controls: List<(Int, Int)> = [(0, 0x1f), (0x7f, 0x9f), (0x2028, 0x202e), (0x2066, 0x2069)]

fn character(code: Int) -> Char { Char.of(u32(code)) else panic("it's not a surrogate") }

test "every control character is refused in every title and name, and nothing changes"
    with scenarios {
  set_time_limit(120s)
  with_paper(editor => {
    (article, heading) = (write(editor, 1, 1, ["Bala"]), add_place(editor, "Bala"))
    paths: List<Text> = ["/issues/1", "/headings", "/articles/{article}"]
    saved = paths.map(path => editor.get(path).body)
    for (first, last) in controls {
      for code in first..=last {
        c = character(code)
        text = ["{c}Y Bala", "Y {c}Bala", "Y Bala{c}"][code % 3]
        for (field, reply) in send_as_labels(editor, article, heading, text) {
          expect_bad_field(reply, field)
        }
      }
    }

    expect paths.map(path => editor.get(path).body) == saved
  })
}

test "a title or a name may have a character that's next to those, or that can't be seen"
    with scenarios {
  with_paper(editor => {
    (article, heading) = (write(editor, 1, 1, ["Bala"]), add_place(editor, "Bala"))
    code = each(0x20, 0x7e, 0xa0, 0xad, 0x200e, 0x2027, 0x202f, 0x2065, 0x206a)
    sent = send_as_labels(editor, article, heading, "Y {character(code)}Bala")
    expect sent.map(it => it.1.status()) == [200, 201, 200, 200, 201, 200, 201, 200, 201, 200, 201]
  })
}

test "a bad title is found after the caller's role, and before the article" with scenarios {
  with_paper(editor => {
    (gwen, path) = (volunteer(editor, "gwen"), "/articles/{write(editor, 1, 1, ["Un"])}")
    (bad, good) = (draft(1, ["Un"], "Ffair\t"), draft(1, ["Un"], "Ffair"))
    expect gwen.put(path, bad).status() == 400 and gwen.put(path, good).status() == 403
    expect editor.put("/articles/nothing", bad).status() == 400
    expect editor.put("/articles/nothing", good).status() == 404
    expect gwen.put("/issues/1", `{"title":"Ffair\t"}`).status() == 403
  })
}
