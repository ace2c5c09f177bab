// These tests run the real server on a simulated network, disk and clock.
import json
import tasks
import server/access_test { Customer }
import server/request_search
import server/scenarios { anonymous, kill, start }
import server/two_worlds
import ./client {
  add_member, add_place, answers, choose, choose_for_good, draft, dropping_names, kept_choices,
  log_in, names_found, naming, place, place_with, printed, proposal_path, proposed, release,
  standing_choice, titles, volunteer, withdraw, write,
}
import ./model { Gap, Model, Named, Phrase, Step, Steps, Story }
import ./model_index { Order, Slot }
import ./welsh
import ./scenes/paper { set_up_paper, with_paper, with_server }

test "the paper keeps an editor, even if two remove each other at once" with scenarios {
  with_server(() => {
    eleri = log_in("eleri")
    ids = [add_member(eleri, "huw", "editor"), eleri.get("/members").text_at("members.0.id")]
    editors = [eleri, log_in("huw")]
    expect eleri.delete("/members/{ids[1]}").text_at("error") == "is_self"

    statuses = simulate(only: [], () => {
      tasks.map_index(2, i => editors[i].delete("/members/{ids[i]}").status())
    })

    expect statuses.count(status => status == 204) == 1
  })
}

test "equal names go by their qualifiers, and so do the references to them" with scenarios {
  with_paper(editor => {
    ids = ["Llŷn", "Chwilog", "Lôn", "Conwy"].map(qualifier => {
      heading = json.object()
        .put("name", "Llanfair")
        .put("kind", "place")
        .put("qualifier", qualifier)
        .put("see_from", ["St Mary"])
      editor.post("/headings", heading.finish()).text_at("id")
    })

    expect editor.post("/headings", place_with("Eglwys", "see_also", ids)).status() == 201
    others = [add_place(editor, "Llanfair Bach"), add_place(editor, "Llanfair")]
    article = write(editor, 1, 1, ["Llanfair Bach. St Mary. Eglwys"])
    choose(editor, article, 0, ids + others)
    choose(editor, article, 1, ids)
    release(editor, 1)

    in_order = ["Conwy", "Chwilog", "Lôn", "Llŷn"].map(qualifier => "Llanfair ({qualifier})")
    expect printed()
      == ["Eglwys; 1: 1; see also {in_order.join("; see also ")}", "Llanfair; 1: 1"]
        + in_order.map(name => "{name}; 1: 1")
        + ["Llanfair Bach; 1: 1"]
        + in_order.map(name => "St Mary, see {name}")
  })
}

test "another name gets its line once a published article uses it" with scenarios {
  with_paper(editor => {
    eryri = editor.post("/headings", place_with("Eryri", "see_from", ["Snowdonia"])).text_at("id")
    _ = write(editor, 1, 1, ["Eryri"])
    _ = write(editor, 2, 1, ["Snowdonia"])
    release(editor, 1)
    expect printed() == ["Eryri; 1: 1"]
    release(editor, 2)
    expect printed() == ["Eryri; 1: 1; 2: 1", "Snowdonia, see Eryri"]

    expect editor.put("/headings/{eryri}", dropping_names(place("Eryri"))).status() == 200
    expect printed() == ["Eryri; 1: 1; 2: 1"]
  })
}

test "a see also is shown only while it leads to pages" with scenarios {
  with_paper(editor => {
    targets = [add_place(editor, "Llyn"), add_place(editor, "Lôn")]
    expect editor.post("/headings", place_with("Bala", "see_also", targets)).status() == 201
    _ = write(editor, 1, 1, ["Bala"])
    _ = write(editor, 2, 1, ["Llyn, Lôn"])
    release(editor, 1)
    expect printed() == ["Bala; 1: 1"]
    expect not anonymous().get("/index").contains(targets[0])

    release(editor, 2)
    expect printed()[0] == "Bala; 1: 1; see also Lôn; see also Llyn"
    expect editor.delete("/headings/{targets[1]}").status() == 204
    expect printed() == ["Bala; 1: 1; see also Llyn", "Llyn; 2: 1"]
  })
}

test "a search knows mutations, accents and pairs of letters" with scenarios {
  with_paper(editor => {
    for name in ["Caerdydd", "Ynys Môn", "Lôn", "Llanelli", "Gardd", "Caernarfon"] {
      _ = add_place(editor, name)
    }

    school = `{"name":"Ysgol","kind":"subject","forms":["ysgolion"],"see_from":["Coleg"]}`
    expect editor.post("/headings", school).status() == 201
    _ = write(editor, 1, 1, ["Caerdydd, Ynys Môn, Lôn, Llanelli, gardd, coleg"])
    release(editor, 1)

    expect names_found("q={each("Nghaerdydd", "gaerdydd", "CAER")}") == "Caerdydd"
    expect names_found("q={each("fon", "M%C3%B4n+ynys")}") == "Ynys Môn"
    expect names_found("q=ardd") == "Gardd"
    expect names_found("q={each("a", "Gaernarfon", "ysgolion", "ynys+lon")}") == ""
    expect names_found("letter=l") == "Lôn" and names_found("letter=Ll") == "Llanelli"
    expect names_found("kind=subject") == "Coleg, see Ysgol | Ysgol"
    expect names_found("letter=y&kind=place&q=y") == "Ynys Môn"
    expect anonymous().get("/index?letter=lll").status() == 400
  })
}

test "a search ignores an accent that the alphabet lacks, and a match doesn't" with scenarios {
  with_paper(editor => {
    _ = add_place(editor, "São Paulo")
    _ = write(editor, 1, 1, ["São Paulo"])
    release(editor, 1)
    for typed in ["sao", "SÃO", "são pau"] {
      expect names_found("q={typed.percent_encode()}") == "São Paulo"
    }

    expect proposed(editor, write(editor, 2, 1, ["Sao Paulo"])).is_empty()
  })
}

// Without its case, ß is ss, and the ligature ﬀ is ff.
test "readers still get the index after a mutation that folds to many characters" with scenarios {
  with_paper(editor => {
    _ = add_place(editor, "Conwy")
    _ = write(editor, 1, 1, ["Conwy"])
    release(editor, 1)
    to = each("ßßß", "ﬀﬀﬀ", "ŉ")
    expect editor.put("/mutations", welsh.mutations_json().replace("ngh", to)).status() == 204
    expect anonymous().get("/index").status() == 200
    expect printed() == ["Conwy; 1: 1"]
  })
}

test "a letter that folds to many characters has its place in the index" with scenarios {
  with_paper(editor => {
    expect editor.put("/alphabet", `{"letters":["ﬃﬃ","a","f","i"]}`).status() == 204
    for name in ["a", "ﬃﬃ"] { _ = add_place(editor, name) }
    _ = write(editor, 1, 1, ["a ﬃﬃ"])
    release(editor, 1)
    expect printed() == ["ﬃﬃ; 1: 1", "a; 1: 1"]
  })
}

test "a heading's entry has its articles, and the list of entries doesn't" with scenarios {
  with_paper(editor => {
    bethel = add_place(editor, "Bethel")
    _ = write(editor, 1, 3, ["Bethel.", "Bethel."], "Ffair yr ysgol")
    _ = write(editor, 1, 5, ["ym Methel"], "Oedfa")
    release(editor, 1)

    entry = anonymous().get("/index/{bethel}")
    expect entry.text_at("issues.0.pages") == "3–5"
    expect entry.json_at("issues.0.articles")
      == `[{"title":"Ffair yr ysgol","pages":"3–4","ranges":[{"first":3,"last":4}]},`
        + `{"title":"Oedfa","pages":"5","ranges":[{"first":5,"last":5}]}]`
    expect anonymous().get("/index").json_at("entries.0.issues")
      == `[{"issue":1,"title":"Ionawr","pages":"3–5","ranges":[{"first":3,"last":5}]}]`
  })
}

test "articles go by their lowest page, and then in the issue's order" with scenarios {
  with_paper(editor => {
    bethel = add_place(editor, "Bethel")
    backward = draft(1, ["Bethel.", "Bethel."], "Taith").replace(`"number":1`, `"number":9`)
    expect editor.post("/issues/1/articles", backward).status() == 201
    _ = write(editor, 1, 7, ["Bethel."], "Cinio")
    _ = write(editor, 1, 2, ["Bethel."], "Apêl")
    release(editor, 1)
    expect titles(bethel) == ["1: Taith on 2, 9", "1: Apêl on 2", "1: Cinio on 7"]
  })
}

test "articles with the same title are shown apart, each in its own issue" with scenarios {
  with_paper(editor => {
    bethel = add_place(editor, "Bethel")
    for (issue, page) in [(1, 1), (1, 2), (2, 6)] {
      _ = write(editor, issue, page, ["Bethel"], "Newyddion")
    }

    for issue in [1, 2] { release(editor, issue) }
    expect printed() == ["Bethel; 1: 1–2; 2: 6"]
    expect titles(bethel) == ["1: Newyddion on 1", "1: Newyddion on 2", "2: Newyddion on 6"]
  })
}

test "an article is shown with only the pages on which it's indexed by that heading"
    with scenarios {
  with_paper(editor => {
    (llan, glan) = (add_place(editor, "Llan"), add_place(editor, "Glan"))
    choose(editor, write(editor, 1, 1, ["Llan.", "o Lan.", "Diolch."], "Taith"), 1, [glan])
    choose(editor, write(editor, 1, 4, ["Lan"], "Cwyn"), 0, [])
    release(editor, 1)
    expect titles(llan) == ["1: Taith on 1"] and titles(glan) == ["1: Taith on 2"]
  })
}

test "an article is one item by whatever names, and a search doesn't look in its title"
    with scenarios {
  with_paper(editor => {
    id = editor.post("/headings", place_with("Caergybi", "see_from", ["Holyhead"])).text_at("id")
    _ = write(editor, 1, 1, ["Holyhead.", "i Gaer-", "gybi"], "Y fferi")
    release(editor, 1)
    expect titles(id) == ["1: Y fferi on 1–3"]
    expect names_found("q=fferi") == ""
  })
}

test "a title is shown as written, after a restart and after its heading is renamed"
    with scenarios {
  with_paper(editor => {
    (bethel, title) = (add_place(editor, "Bethel"), "Côr “Y Wawr” a'r ŵyn")
    _ = write(editor, 1, 1, ["Bethel"], title)
    release(editor, 1)
    expect titles(bethel) == ["1: {title} on 1"]

    kill()
    start([])
    expect titles(bethel) == ["1: {title} on 1"]
    expect editor.put("/headings/{bethel}", place_with("Bethel Arfon", "forms", ["Bethel"]))
        .status()
      == 200
    expect titles(bethel) == ["1: {title} on 1"]
  })
}

test "a title isn't shown before its article is published, or once it's withdrawn" with scenarios {
  with_paper(editor => {
    bethel = add_place(editor, "Bethel")
    first = write(editor, 1, 1, ["Bethel"], "Ffair")
    _ = write(editor, 1, 1, ["Bethel"], "Oedfa")
    expect editor.post("/issues/1/release", naming([(first, 1)])).status() == 200
    expect titles(bethel) == ["1: Ffair on 1"]

    release(editor, 1)
    withdraw(editor, first)
    expect titles(bethel) == ["1: Oedfa on 1"]
  })
}

test "a release that names a draft never shows a title that races it" with scenarios {
  with_paper(editor => {
    (bala, gwen) = (add_place(editor, "Bala"), volunteer(editor, "gwen"))
    article = write(gwen, 1, 1, ["Bala"], "Ffair")
    statuses = simulate(only: [], () => tasks.map_index(2, i => {
      if i == 0 {
        return editor.post("/issues/1/release", naming([(article, 1)])).status()
      }

      gwen.put("/articles/{article}", draft(1, ["Bala"], "Ffrae")).status()
    }))

    expect (statuses == [200, 403] and titles(bala) == ["1: Ffair on 1"])
      or (statuses == [409, 200] and printed().is_empty())
  })
}

test "a new paper's index is empty" with scenarios {
  with_server(() => { expect printed("/index?q=conwy").is_empty() })
}

fn follow_model(steps: [Step]) {
  with_paper(editor => {
    var model = Model(editor)
    for step in steps {
      model.take_step(editor, step)
      model.check_proposals(editor)
      model.check_standing(editor)
      model.check_questions(editor)
      model.check_issues(editor)
      expect printed() == model.printed()
      model.check_titles()
    }
  })
}

const accept_all: u8 = 0xff

// Every heading is listed after these, so that a few more steps have something to change.
fn opening_steps() -> List<Step> {
  [
    :write(false, 1, [
      (:nghonwy, :new_page),
      (:snowdonia, :new_page),
      (:llan, :space),
      (:chwilog, :space),
      (:y_rhyl, :space),
    ]),
    :write(false, 3, [(:brifysgol_bangor, :new_page), (:lan, :hyphen), (:conwy, :space)]),
    :answer_and_release(false, accept_all),
    :write(true, 0, [
      (:lan, :new_page),
      (:heryri, :full_stop),
      (:brifysgol, :new_page),
      (:bangor_llan, :new_page),
      (:conwy, :space),
    ]),
  ]
}

test "the index agrees with a plain model, whatever the editors do" (steps: Steps) with scenarios {
  set_time_limit(5m)
  closing: List<Step> = [
    :release(false),
    :release(true),
    :answer_and_release(false, accept_all),
    :answer_and_release(true, accept_all),
  ]
  follow_model(opening_steps() + steps + closing)
}

// Random stories seldom repeat a wording, so these steps make sure of it.
fn standing_steps(accepts: u8) -> List<Step> {
  story: Story = [
    (:lan, :full_stop),
    (:brifysgol_bangor, :full_stop),
    (:nghonwy, :full_stop),
    (:bangor_llan_conwy, :full_stop),
  ]

  broken: Story = [
    (:ngho_nwy, :full_stop),
    (:brifysgol_ban_gor, :full_stop),
    (:lan, :broken_line),
    (:lan, :full_stop),
    (:lan, :full_stop),
  ]

  var steps: List<Step> = [
    :write(false, 0, story),
    :write(false, 1, story),
    :write(true, 2, broken),
  ]
  for position in 0..4 { steps.push(:choose_for_good(0, position, accepts)) }
  steps
}

test "standing choices agree with the model, whatever follows them" (accepts: u8, steps: Steps)
    with scenarios {
  set_time_limit(5m)
  closing: List<Step> = [:release(false), :answer_and_release(true, accept_all)]
  follow_model(standing_steps(accepts) + steps + closing)
}

test "standing choices agree with the model through revisions, and as each heading changes"
    with scenarios {
  set_time_limit(120s)
  accepts: u8 = each(0x0f, 0xf0)
  var steps = standing_steps(accepts)
  for position in 0..4 { steps.push(:choose_for_good(2, position, accepts)) }
  steps.extend([:choose(1, 0, ~accepts), :choose(1, 2, ~accepts), :choose(1, 1, accepts)])
  for which in 0..2 {
    steps.push(:revise(which, [
      (:nghonwy, :space),
      (:brifysgol_bangor, :full_stop),
      (:lan, :space),
    ]))
  }

  steps.push(:write(true, 3, [(:lan_conwy, :full_stop), (:bangor_llan_conwy, :full_stop)]))
  for slot in Slot.all {
    steps.extend([:save_dropping_names(slot, true), :release(false), :release(true)])
  }

  steps.extend([:delete_standing(1), :answer_and_release(false, accept_all)])
  for slot in Slot.all { steps.extend([:delete_heading(slot), :release(true)]) }
  follow_model(steps)
}

test "standing choices agree with the model as names grow, shrink and lose their rivals"
    with scenarios {
  set_time_limit(120s)
  (accepts, is_edited) = (each<u8>(0x4a, 0xb5), each(false, true))
  var steps = Slot.all.map(slot => Step.save_heading(slot, is_edited))
  for phrases in [
    [Phrase.y_rhyl, :brifysgol_bangor, :lan_conwy, :bangor_llan_conwy],
    [Phrase.y_rhyl, :brifysgol_ban_gor, :lan_conwy, :ban_gor_l_lan_conwy],
  ] {
    steps.push(:write(false, 0, phrases.map(phrase => (phrase, Gap.full_stop))))
  }

  for position in 0..4 { steps.push(:choose_for_good(0, position, accepts)) }
  for slot in Slot.all { steps.push(:save_heading(slot, not is_edited)) }
  for slot in Slot.all.reversed() { steps.push(:delete_heading(slot)) }
  follow_model(steps)
}

test "the index agrees with the model as each heading is edited, in each alphabet" with scenarios {
  set_time_limit(120s)
  var steps = opening_steps()
  steps.push(:choose(1, 2, accept_all))
  steps.push(:write(false, 0, [(:ghwilog, :space)]))
  for slot in Slot.all.reversed() {
    steps.push(:save_heading(slot, true))
    steps.push(:save_dropping_names(slot, true))
    for order in Order.all { steps.push(:set_alphabet(order)) }
    for is_second in [false, true] { steps.push(:answer_and_release(is_second, accept_all)) }
  }

  for which in 0..4 { steps.push(:withdraw(which)) }
  follow_model(steps)
}

test "choices agree with the model as each heading is edited, deleted and added again"
    with scenarios {
  set_time_limit(120s)
  (accepts, is_edited) = (each<u8>(0x0f, 0xf0), each(false, true))
  var steps = Slot.all.map(slot => Step.save_heading(slot, is_edited))
  steps.push(:write(false, 0, [
    (:y_rhyl, :full_stop),
    (:brifysgol_bangor, :full_stop),
    (:lan_conwy, :full_stop),
    (:bangor_llan_conwy, :full_stop),
  ]))

  for position in 0..4 { steps.push(:choose(0, position, accepts)) }
  for slot in Slot.all { steps.push(:save_heading(slot, not is_edited)) }
  for slot in Slot.all { steps.push(:delete_heading(slot)) }
  for slot in Slot.all.reversed() { steps.push(:save_heading(slot, is_edited)) }
  follow_model(steps + [:answer_and_release(false, accepts)])
}

test "an edit is refused exactly when the model says that it takes a name in use" with scenarios {
  set_time_limit(120s)
  var steps = opening_steps()
  for is_edited in [true, false] {
    steps.push(:answer_and_release(true, accept_all))
    for slot in Slot.all {
      steps.extend([:save_heading(slot, is_edited), :save_dropping_names(slot, is_edited)])
    }

    steps.push(:write(true, 0, [(:bangor_llan_conwy, :full_stop), (:lan_conwy, :space)]))
  }

  follow_model(steps)
}

test "the index agrees with the model for each phrase, whatever comes before and after it"
    with scenarios {
  set_time_limit(120s)
  var steps = List<Step>()
  for gap in Gap.all {
    for phrases in Phrase.all.chunks(6) {
      steps.push(:write(false, 0, phrases.map(phrase => (phrase, gap))))
    }
  }

  steps.push(:answer_and_release(false, accept_all))
  steps.push(:save_heading(:chwilog, true))
  steps.push(:answer_and_release(false, accept_all))
  follow_model(steps)
}

test "a release agrees with the model, whichever two articles it names" with scenarios {
  set_time_limit(120s)
  steps: List<Step> = [
    :write(false, 0, [(:conwy, :space)]),
    :write(false, 0, [(:heryri, :space)]),
    :release(false),
    :withdraw(1),
    :write(false, 1, [(:conwy, :space)]),
    :revise(2, [(:chwilog, :space)]),
    :write(false, 2, [(:fangor, :space)]),
    :write(false, 3, [(:lan, :space)]),
    :write(true, 0, [(:llan, :space)]),
  ]

  // Those are published, withdrawn, revised, plain, waiting for a choice, and in another issue.
  named: Named = [(each(0..6), false), (each(2, 3), each(false, true))]
  follow_model(steps + [:release_named(false, named), :release_named(false, [])])
}

// Each of these runs in two worlds, of which only one has the secret. A reader then tries every
// route, and has to be sent the same bytes in both.
test "a reader can't tell that there's a draft, or a heading or a name that was added for one"
    with scenarios {
  set_time_limit(120s)
  two_worlds.run(with_server, worlds => {
    editor = set_up_paper()
    bala = add_place(editor, "Bala")
    _ = write(editor, 1, 1, ["Bala"])
    release(editor, 1)
    _ = worlds.secretly(owner: editor, outsiders: [anonymous()], () => {
      secret = add_place(editor, "Tryweryn")
      heading = json.object()
        .put("name", "Bala")
        .put("kind", "place")
        .put("forms", ["Celyn"])
        .put("see_from", ["Penllyn"])
        .put("see_also", [secret])
      expect editor.put("/headings/{bala}", heading.finish()).status() == 200
      article = editor.post("/issues/1/articles", draft(2, ["Bala, Celyn, Penllyn a Thryweryn"]))
      _ = choose_for_good(editor, article.text_at("id"), 0, [])
      article
    })

    worlds.also_get(["/index?q=celyn", "/index?q=penllyn", "/index?letter=t", "/index?limit=1"])
  })
}

test "a reader can't tell that there was an article, once it's withdrawn" with scenarios {
  set_time_limit(120s)
  two_worlds.run(with_server, worlds => {
    editor = set_up_paper()
    secret = add_place(editor, "Tryweryn")
    expect editor.post("/headings", place_with("Bala", "see_also", [secret])).status() == 201
    _ = write(editor, 1, 1, ["Bala"])
    release(editor, 1)
    _ = worlds.secretly(owner: editor, outsiders: [anonymous()], () => {
      article = write(editor, 1, 2, ["Bala a Thryweryn"])
      release(editor, 1)
      editor.post("/articles/{article}/withdraw", "")
    })

    worlds.also_get(["/index?q=tryweryn", "/index?limit=1"])
  })
}

test "a release that races a revision publishes only text that has no open question"
    with scenarios {
  with_paper(editor => {
    for name in ["Llan", "Glan"] { _ = add_place(editor, name) }
    gwen = volunteer(editor, "gwen")
    article = write(gwen, 1, 1, ["Llan"])
    statuses = simulate(only: [], () => tasks.map_index(2, i => {
      if i == 0 { return editor.post("/issues/1/release", "").status() }
      gwen.put("/articles/{article}", draft(1, ["Lan"])).status()
    }))

    expect (statuses == [200, 403] and printed() == ["Llan; 1: 1"])
      or (statuses == [409, 200] and printed().is_empty())
  })
}

test "a release that names a draft never publishes a revision or a draft that races it"
    with scenarios {
  with_paper(editor => {
    for name in ["Bala", "Conwy"] { _ = add_place(editor, name) }
    gwen = volunteer(editor, "gwen")
    article = write(gwen, 1, 1, ["Bala"])
    statuses = simulate(only: [], () => tasks.map_index(3, i => match i {
      0 => editor.post("/issues/1/release", naming([(article, 1)])).status()
      1 => gwen.put("/articles/{article}", draft(1, ["Conwy"])).status()
      else => gwen.post("/issues/1/articles", draft(2, ["Conwy"])).status()
    }))

    expect (statuses == [200, 403, 201] and printed() == ["Bala; 1: 1"])
      or (statuses == [409, 200, 201] and printed().is_empty())
  })
}

test "a renaming that races a release is refused, or comes before the name is used" with scenarios {
  with_paper(editor => {
    id = add_place(editor, "Bala")
    _ = write(editor, 1, 1, ["i Bala"])
    statuses = simulate(only: [], () => tasks.map_index(2, i => {
      if i == 0 { return editor.post("/issues/1/release", "").status() }
      editor.put("/headings/{id}", place("Y Bala")).status()
    }))

    expect (statuses == [200, 409] and printed() == ["Bala; 1: 1"])
      or (statuses == [200, 200] and printed().is_empty())
  })
}

test "two editors' standing choices race a release, and each keeps their own place" with scenarios {
  with_paper(eleri => {
    _ = add_member(eleri, "huw", "editor")
    editors = [eleri, log_in("huw")]
    ids = [add_place(eleri, "Glan"), add_place(eleri, "Llan")]
    article = write(eleri, 1, 1, ["Lan", "Lan", "Lan"])
    paths = [proposal_path(eleri, article, 0), proposal_path(eleri, article, 1)]
    statuses = simulate(only: [], () => tasks.map_index(3, i => {
      if i == 2 { return eleri.post("/issues/1/release", "").status() }
      editors[i].put(paths[i], standing_choice([ids[i]])).status()
    }))

    expect statuses is [200, 200, 200 | 409]  // The release may come before both answers.
    expect printed().is_empty() == (statuses[2] == 409)
    release(eleri, 1)
    expect (kept_choices(eleri) == ["Lan: +Glan -Llan"]
        and printed() == ["Glan; 1: 1, 3", "Llan; 1: 2"])
      or (kept_choices(eleri) == ["Lan: -Glan +Llan"]
        and printed() == ["Glan; 1: 1", "Llan; 1: 2–3"])
  })
}

test "a standing choice that races its heading's deletion doesn't keep the heading" with scenarios {
  with_paper(editor => {
    garth = add_place(editor, "Garth")
    path = proposal_path(editor, write(editor, 1, 1, ["arth"]), 0)
    statuses = simulate(only: [], () => tasks.map_index(2, i => {
      if i == 0 { return editor.delete("/headings/{garth}").status() }
      editor.put(path, standing_choice([garth])).status()
    }))

    expect statuses is [204, 200 | 409] and kept_choices(editor).is_empty()
  })
}

test "whatever fails, a standing choice is saved along with its own place, or not at all"
    with scenarios {
  set_time_limit(120s)
  with_paper(editor => {
    _ = add_place(editor, "Garth")
    article = write(editor, 1, 1, ["arth, arth"])
    path = proposal_path(editor, article, 0)
    reply = simulate(() => editor.put(path, standing_choice([])))
    id = json.parse(editor.get("/standing-choices").body).at("choices").item(0).at("id").opt_text()
    if reply.end is :status(200) { expect id is not none }
    expect answers(editor, article)
      == if id is some(kept) { ["decided", kept] } else { ["proposed", "proposed"] }
  })
}

test "a withdrawal wins, whichever way it races a release" with scenarios {
  with_paper(editor => {
    _ = add_place(editor, "Conwy")
    paths = ["/issues/1/release", "/articles/{write(editor, 1, 1, ["Conwy"])}/withdraw"]
    statuses = simulate(only: [], () => tasks.map_index(2, i => editor.post(paths[i], "").status()))
    expect statuses == [200, 200] and printed().is_empty()
  })
}

test "whatever fails, an issue is released whole or not at all" with scenarios {
  set_time_limit(120s)
  with_paper(editor => {
    for page, name in ["Bala", "Conwy"] {
      _ = add_place(editor, name)
      _ = write(editor, 1, page + 1, [name])
    }

    reply = simulate(() => editor.post("/issues/1/release", ""))
    is_released = editor.get("/issues/1").json_at("is_released") == "true"
    if reply.end is :status(200) { expect is_released }
    expect printed() == if is_released { ["Bala; 1: 1", "Conwy; 1: 2"] } else { [] }
  })
}

// The next two tests find each route by themselves. This shows them one request that works for
// each, and passes through every status of an article.
fn set_up_team(name: Str) -> Customer {
  editor = log_in("eleri")
  writer = volunteer(editor, name)
  heading = editor.post("/headings", place_with(name, "see_from", ["Hen {name}"])).text_at("id")
  related = ["Ysgol", "Capel"].map(kind => add_place(editor, "{kind} {name}"))
  expect editor.post("/headings", place_with("Neuadd {name}", "see_also", related)).status() == 201
  expect editor.put("/alphabet", welsh.alphabet_json()).status() == 204
  published = write(writer, 1, 1, ["Hen {name}"])
  choose(editor, published, 0, [heading])
  _ = choose_for_good(editor, published, 0, [heading])
  withdraw(editor, write(writer, 1, 2, [name]))
  both = naming([(published, 1), (write(writer, 1, 3, [name]), 1)])
  expect editor.post("/issues/1/release", both).status() == 200
  release(editor, 1)
  _ = write(writer, 2, 1, [name])
  Customer {
    people: [editor, writer],
    refused: [
      (
        writer,
        "POST PUT DELETE /* except /login /logout /password /issues/:number/articles /articles/:id",
      ),
      (writer, "GET /members"),
    ],
  }
}

fn with_tables(scene: fn()) { with_paper(_ => scene()) }

test "readers and volunteers are kept to their own routes" with scenarios {
  set_time_limit(5m)

  // The team shares everything, and the index is there for anyone to read.
  access_test.run(with_tables, set_up_team, [
    :shared("/*"),
    :shared_reply("GET /index"),
    :shared_reply("GET /index/:id"),
  ])
}

test "no sequence of requests breaks a rule" (seed: request_search.Seed) with scenarios {
  set_time_limit(5m)
  request_search.run(with_tables, seed, set_up_team)
}
