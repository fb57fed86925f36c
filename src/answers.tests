import tasks
import server/scenarios { TestClient, kill, start }
import ./family { change_standing, founder, id_of, leaves }
import ./lewins { Lewins, lewins }
import ./lives { lived }
import ./main { play }
import ./places
import ./questions { reword_question }
import ./visits { plan_visit, seen_plan }
import ./witness

// Maya visits Rosa, and writes down what happened to the piano.
pub fn after_the_interview() -> Lewins {
  family = lewins()
  plan_visit(family.maya, family.rosa)
  family.maya.send(Server.answers.write(id_of(family.rosa), family.asked.piano, "Papa sold it."))
  family
}

pub fn first_answer(person: TestClient) -> Shown { copy person.send(Server.answers.mine())[0] }

pub fn seen_answer(person: TestClient) -> Seen<Wording> { Seen.of(first_answer(person).wording) }

pub fn reword(person: TestClient, words: Words) {
  wording = copy first_answer(person).wording
  _ = person.send(Server.answers.revise(wording.id, Edit.of(wording.words, words)))
}

test "the teller and the interviewer can both read and correct an answer" with scenarios {
  play(() => {
    family = after_the_interview()
    expect first_answer(family.rosa).wording.words == "Papa sold it."
    reword(family.rosa, "Mama sold it.")
    expect first_answer(family.maya).wording.words == "Mama sold it."

    family.maya.send(Server.visits.end(seen_plan(family.rosa)))
    reword(family.maya, "Mama sold it for bread.")
    expect first_answer(family.rosa).wording.words == "Mama sold it for bread."
  })
}

test "nobody else can read or change it, not even an organizer" with scenarios {
  play(() => {
    family = after_the_interview()
    seen = seen_answer(family.rosa)
    for outsider in [copy family.sam, copy family.leo, founder("Pat", "The Parks")] {
      expect outsider.send(Server.answers.mine()).is_empty()
      change = Edit.of(seen.value.words, "It was stolen.")
      expect outsider.send(Server.answers.revise(seen.value.id, change)) fails e
        and e.kind is :not_found
      expect outsider.send(Server.answers.discard(seen)) fails e and e.kind is :not_found
    }
  })
}

test "an answer is taken once, from a witness, by whoever is visiting them" with scenarios {
  play(() => {
    family = after_the_interview()
    again = Server.answers.write(id_of(family.rosa), family.asked.piano, "It was stolen.")
    expect family.maya.send(again) fails e and e.message.starts_with("You've already written")
    expect family.sam.send(again) fails e and e.message.starts_with("You have no visit")
    expect family.rosa.send(again) fails e and e.kind is :forbidden

    plan_visit(family.maya, family.leo)
    expect family.maya.send(
      Server.answers.write(id_of(family.leo), family.asked.piano, "Sold.")
    ) fails e and e.message.ends_with("Leo isn't a witness to this.")
  })
}

test "a question that's set aside takes no new answer, but keeps those it has" with scenarios {
  play(() => {
    family = after_the_interview()
    for id in [copy family.asked.piano, copy family.asked.lodger] {
      family.sam.send(Server.questions.set_aside(id, true))
    }

    writing = Server.answers.write(id_of(family.rosa), family.asked.lodger, "Mr. Pike.")
    expect family.maya.send(writing) fails e and e.message.contains("has been set aside")
    approve_first(family.rosa)
    expect is_answered(family)
  })
}

test "a save from an old screen doesn't undo the other's correction" with scenarios {
  play(() => {
    family = after_the_interview()
    seen = seen_answer(family.maya)
    reword(family.rosa, "Mama sold it.")
    change = Edit.of(seen.value.words, "Papa sold it for bread.")
    expect family.maya.send(Server.answers.revise(seen.value.id, change)) fails e
      and e.kind is :invalid
    expect family.maya.send(Server.answers.discard(seen)) fails e and e.kind is :invalid

    family.maya.send(Server.answers.discard(seen_answer(family.maya)))
    expect family.rosa.send(Server.answers.mine()).is_empty()
  })
}

test "an interviewer who is removed can no longer read the answer" with scenarios {
  play(() => {
    family = after_the_interview()
    change_standing(family.sam, family.maya, :left)
    expect family.maya.send(Server.answers.mine()) fails e and e.kind is :forbidden
    family.maya.send(Server.family.start("The Others"))
    expect family.maya.send(Server.answers.mine()).is_empty()
    expect first_answer(family.rosa).interviewer == "Maya"
  })
}

// ## Approval

pub fn approve_first(teller: TestClient) {
  teller.send(Server.answers.approve(seen_answer(teller)))
}

fn is_answered(family: Lewins) -> Bool {
  family.leo.send(Server.questions.one(family.asked.piano)).status == :answered
}

test "a question is answered once the teller approves, and nobody else can" with scenarios {
  play(() => {
    family = after_the_interview()
    approving = Server.answers.approve(seen_answer(family.rosa))
    expect family.maya.send(approving) fails e
      and e.message == "Only the person who told it can decide that."
    expect family.sam.send(approving) fails e and e.kind is :not_found
    expect not is_answered(family)

    family.rosa.send(approving)
    kill()
    start([])
    expect is_answered(family) and first_answer(family.maya).stage == :approved
  })
}

test "a teller's edit needs fresh approval, even if it's undone" with scenarios {
  play(() => {
    family = after_the_interview()
    approve_first(family.rosa)
    reword(family.rosa, "Papa sold it.")
    expect is_answered(family)  // That changed nothing.
    reword(family.rosa, "Mama sold it.")
    expect not is_answered(family)
    reword(family.rosa, "Papa sold it.")
    expect not is_answered(family) and first_answer(family.rosa).stage == :awaiting_approval
  })
}

test "a teller doesn't approve words or a question that they haven't seen" with scenarios {
  play(() => {
    family = after_the_interview()
    before_the_edit = seen_answer(family.rosa)
    reword(family.maya, "Papa gambled it away.")
    expect family.rosa.send(Server.answers.approve(before_the_edit)) fails e and e.kind is :invalid

    before_the_rewording = seen_answer(family.rosa)
    reword_question(family.sam, family.asked.piano, "What happened to the house?")
    expect family.rosa.send(Server.answers.approve(before_the_rewording)) fails e
      and e.kind is :invalid
    expect not is_answered(family)
  })
}

test "an edit and an approval at the same time never share the new words" with scenarios {
  simulate(only: [], () => play(() => {
    family = after_the_interview()
    seen = seen_answer(family.rosa)
    editing = Server.answers.revise(seen.value.id, Edit.of(seen.value.words, "Mama sold it."))
    (approval, _) = tasks.all(
      () => family.rosa.post_call(Server.answers.approve(seen)),
      () => family.maya.post_call(editing),
    )
    expect first_answer(family.rosa).wording.words == "Mama sold it."
    quotes = family.leo.send(Server.questions.one(family.asked.piano)).quotes
    expect quotes.map(quote => copy quote.words)
      == if approval.status() == 200 { ["Papa sold it."] } else { [] }
  }))
}

test "a teller can take back an approval, or delete what was approved" with scenarios {
  play(() => {
    family = after_the_interview()
    approve_first(family.rosa)
    seen = seen_answer(family.rosa)
    expect family.maya.send(Server.answers.make_private(seen.value.id)) fails e
      and e.kind is :forbidden
    expect family.maya.send(Server.answers.request_change(seen, "No.")) fails e
      and e.kind is :forbidden
    expect family.maya.send(Server.answers.discard(seen)) fails e and e.kind is :forbidden

    family.rosa.send(Server.answers.make_private(seen.value.id))
    expect not is_answered(family)
    approve_first(family.rosa)
    family.rosa.send(Server.answers.request_change(seen_answer(family.rosa), "Leave Papa out."))
    expect not is_answered(family)
    approve_first(family.rosa)
    family.rosa.send(Server.answers.discard(seen_answer(family.rosa)))
    expect not is_answered(family) and family.maya.send(Server.answers.mine()).is_empty()
  })
}

test "an answered question stays as it is" with scenarios {
  play(() => {
    family = after_the_interview()
    approve_first(family.rosa)
    id = family.asked.piano
    expect not family.sam.send(Server.questions.one(id)).may_change
    expect reword_question(family.sam, id, "What happened to the house?") fails e
      and e.message.starts_with("This has been answered")
    expect family.sam.send(Server.questions.set_aside(id, true)) fails e and e.kind is :invalid
  })
}

test "someone who turns out not to have been there can't approve" with scenarios {
  play(() => {
    family = after_the_interview()
    first_home = copy family.rosa.send(Server.lives.mine()).homes[0]
    family.rosa.send(Server.lives.remove_home(Seen.of(first_home)))
    expect approve_first(family.rosa) fails e and e.message.ends_with("isn't a witness to this.")
    lived(family.rosa, "Kraków", 1945, 1945)
    approve_first(family.rosa)
  })
}

test "once its teller has left, an approved answer stays as they approved it" with scenarios {
  play(() => {
    family = after_the_interview()
    approve_first(family.rosa)
    leaves(family.rosa)
    expect not first_answer(family.maya).may_edit
    expect reword(family.maya, "Mama sold it.") fails e and e.kind is :forbidden
    expect is_answered(family)
  })
}

test "an answer from before there were notices only gets one for a later change" {
  event = witness.Event { place: places.named("Leeds"), first_year: 1945, last_year: 1945 }
  topic = state.Topic { text: "Where did you hide?", background: "", event }
  (saved, answer) = (Question { author_id: "sam", topic }, Answer { words: "In the celar." })
  expect earlier_asking(saved, answer) is none

  changed = Question { ..saved, topic: state.Topic { ..topic, text: "Why?" }, changed_from: topic }
  expect earlier_asking(changed, answer)?.text == "Where did you hide?"
}
