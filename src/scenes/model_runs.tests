// Runs of the whole service, each step of which is compared with ../model.tests.
import server/scenarios
import ../client { printed }
import ../model { Gap, Model, Named, Phrase, Step, Steps, Story }
import ../model_index { Order, Slot }
import ./paper { with_paper }

fn follow_model(steps: [Step]) {
  with_paper(editor => {
    var model = Model(editor)
    for step in steps {
      model.take_step(editor, step)
      model.check_proposals(editor)
      model.check_standing(editor)
      model.check_questions(editor)
      model.check_issues(editor)
      expect printed() == model.printed()
      model.check_titles()
    }
  })
}

const accept_all: u8 = 0xff

// Every heading is listed after these, so that a few more steps have something to change.
fn opening_steps() -> List<Step> {
  [
    :write(false, 1, [
      (:nghonwy, :new_page),
      (:snowdonia, :new_page),
      (:llan, :space),
      (:chwilog, :space),
      (:y_rhyl, :space),
    ]),
    :write(false, 3, [(:brifysgol_bangor, :new_page), (:lan, :hyphen), (:conwy, :space)]),
    :answer_and_release(false, accept_all),
    :write(true, 0, [
      (:lan, :new_page),
      (:heryri, :full_stop),
      (:brifysgol, :new_page),
      (:bangor_llan, :new_page),
      (:conwy, :space),
    ]),
  ]
}

// Random stories seldom repeat a wording, so these steps make sure of it.
fn standing_steps(accepts: u8) -> List<Step> {
  story: Story = [
    (:lan, :full_stop),
    (:brifysgol_bangor, :full_stop),
    (:nghonwy, :full_stop),
    (:bangor_llan_conwy, :full_stop),
  ]

  broken: Story = [
    (:ngho_nwy, :full_stop),
    (:brifysgol_ban_gor, :full_stop),
    (:lan, :broken_line),
    (:lan, :full_stop),
    (:lan, :full_stop),
  ]

  var steps: List<Step> = [
    :write(false, 0, story),
    :write(false, 1, story),
    :write(true, 2, broken),
  ]
  for position in 0..4 { steps.push(:choose_standing(0, position, accepts)) }
  steps
}

test "the index agrees with a plain model, whatever the editors do" (steps: Steps) with scenarios {
  set_time_limit(5m)
  closing: List<Step> = [
    :release(false),
    :release(true),
    :answer_and_release(false, accept_all),
    :answer_and_release(true, accept_all),
  ]
  follow_model(opening_steps() + steps + closing)
}

test "standing choices agree with the model, whatever follows them" (accepts: u8, steps: Steps)
    with scenarios {
  set_time_limit(5m)
  closing: List<Step> = [:release(false), :answer_and_release(true, accept_all)]
  follow_model(standing_steps(accepts) + steps + closing)
}

test "standing choices agree with the model through revisions, and as each heading changes"
    with scenarios {
  set_time_limit(120s)
  accepts: u8 = each(0x0f, 0xf0)
  var steps = standing_steps(accepts)
  for position in 0..4 { steps.push(:choose_standing(2, position, accepts)) }
  steps.extend([:choose(1, 0, ~accepts), :choose(1, 2, ~accepts), :choose(1, 1, accepts)])
  for which in 0..2 {
    steps.push(:revise(which, [
      (:nghonwy, :space),
      (:brifysgol_bangor, :full_stop),
      (:lan, :space),
    ]))
  }

  steps.push(:write(true, 3, [(:lan_conwy, :full_stop), (:bangor_llan_conwy, :full_stop)]))
  for slot in Slot.all {
    steps.extend([:save_dropping_names(slot, true), :release(false), :release(true)])
  }

  steps.extend([:delete_standing(1), :answer_and_release(false, accept_all)])
  for slot in Slot.all { steps.extend([:delete_heading(slot), :release(true)]) }
  follow_model(steps)
}

test "standing choices agree with the model as names grow, shrink and lose their rivals"
    with scenarios {
  set_time_limit(120s)
  (accepts, is_edited) = (each<u8>(0x4a, 0xb5), each(false, true))
  var steps = Slot.all.map(slot => Step.save_heading(slot, is_edited))
  for phrases in [
    [Phrase.y_rhyl, :brifysgol_bangor, :lan_conwy, :bangor_llan_conwy],
    [Phrase.y_rhyl, :brifysgol_ban_gor, :lan_conwy, :ban_gor_l_lan_conwy],
  ] {
    steps.push(:write(false, 0, phrases.map(phrase => (phrase, Gap.full_stop))))
  }

  for position in 0..4 { steps.push(:choose_standing(0, position, accepts)) }
  for slot in Slot.all { steps.push(:save_heading(slot, not is_edited)) }
  for slot in Slot.all.reversed() { steps.push(:delete_heading(slot)) }
  follow_model(steps)
}

test "the index agrees with the model as each heading is edited, in each alphabet" with scenarios {
  set_time_limit(120s)
  var steps = opening_steps()
  steps.push(:choose(1, 2, accept_all))
  steps.push(:write(false, 0, [(:ghwilog, :space)]))
  for slot in Slot.all.reversed() {
    steps.push(:save_heading(slot, true))
    steps.push(:save_dropping_names(slot, true))
    for order in Order.all { steps.push(:set_alphabet(order)) }
    for is_second in [false, true] { steps.push(:answer_and_release(is_second, accept_all)) }
  }

  for which in 0..4 { steps.push(:withdraw(which)) }
  follow_model(steps)
}

test "choices agree with the model as each heading is edited, deleted and added again"
    with scenarios {
  set_time_limit(120s)
  (accepts, is_edited) = (each<u8>(0x0f, 0xf0), each(false, true))
  var steps = Slot.all.map(slot => Step.save_heading(slot, is_edited))
  steps.push(:write(false, 0, [
    (:y_rhyl, :full_stop),
    (:brifysgol_bangor, :full_stop),
    (:lan_conwy, :full_stop),
    (:bangor_llan_conwy, :full_stop),
  ]))

  for position in 0..4 { steps.push(:choose(0, position, accepts)) }
  for slot in Slot.all { steps.push(:save_heading(slot, not is_edited)) }
  for slot in Slot.all { steps.push(:delete_heading(slot)) }
  for slot in Slot.all.reversed() { steps.push(:save_heading(slot, is_edited)) }
  follow_model(steps + [:answer_and_release(false, accepts)])
}

test "an edit is refused exactly when the model says that it takes a name in use" with scenarios {
  set_time_limit(120s)
  var steps = opening_steps()
  for is_edited in [true, false] {
    steps.push(:answer_and_release(true, accept_all))
    for slot in Slot.all {
      steps.extend([:save_heading(slot, is_edited), :save_dropping_names(slot, is_edited)])
    }

    steps.push(:write(true, 0, [(:bangor_llan_conwy, :full_stop), (:lan_conwy, :space)]))
  }

  follow_model(steps)
}

test "the index agrees with the model for each phrase, whatever comes before and after it"
    with scenarios {
  set_time_limit(120s)
  var steps = List<Step>()
  for gap in Gap.all {
    for phrases in Phrase.all.chunks(6) {
      steps.push(:write(false, 0, phrases.map(phrase => (phrase, gap))))
    }
  }

  steps.push(:answer_and_release(false, accept_all))
  steps.push(:save_heading(:chwilog, true))
  steps.push(:answer_and_release(false, accept_all))
  follow_model(steps)
}

test "a release agrees with the model, whichever two articles it names" with scenarios {
  set_time_limit(120s)
  steps: List<Step> = [
    :write(false, 0, [(:conwy, :space)]),
    :write(false, 0, [(:heryri, :space)]),
    :release(false),
    :withdraw(1),
    :write(false, 1, [(:conwy, :space)]),
    :revise(2, [(:chwilog, :space)]),
    :write(false, 2, [(:fangor, :space)]),
    :write(false, 3, [(:lan, :space)]),
    :write(true, 0, [(:llan, :space)]),
  ]

  // Those are published, withdrawn, revised, plain, waiting for a choice, and in another issue.
  named: Named = [(each(0..6), false), (each(2, 3), each(false, true))]
  follow_model(steps + [:release_named(false, named), :release_named(false, [])])
}
