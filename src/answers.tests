import server/scenarios { TestClient }
import ./family { founder, id_of, seat_of }
import ./lewins { Lewins, lewins }
import ./main { play }
import ./visits { plan_visit, seen_plan }

// Maya visits Rosa, and writes down what happened to the piano.
pub fn after_the_interview() -> Lewins {
  family = lewins()
  plan_visit(family.maya, family.rosa)
  family.maya.send(Server.answers.write(id_of(family.rosa), family.asked.piano, "Papa sold it."))
  family
}

pub fn first_answer(person: TestClient) -> Shown { copy person.send(Server.answers.mine())[0] }

pub fn seen_answer(person: TestClient) -> Seen<Wording> { Seen.of(first_answer(person).wording) }

pub fn reword(person: TestClient, words: Words) {
  wording = copy first_answer(person).wording
  _ = person.send(Server.answers.revise(wording.id, Edit.of(wording.words, words)))
}

test "the teller and the interviewer can both read and correct an answer" with scenarios {
  play(() => {
    family = after_the_interview()
    expect first_answer(family.rosa).wording.words == "Papa sold it."
    reword(family.rosa, "Mama sold it.")
    expect first_answer(family.maya).wording.words == "Mama sold it."

    family.maya.send(Server.visits.end(seen_plan(family.rosa)))
    reword(family.maya, "Mama sold it for bread.")
    expect first_answer(family.rosa).wording.words == "Mama sold it for bread."
  })
}

test "nobody else can read or change it, not even an organizer" with scenarios {
  play(() => {
    family = after_the_interview()
    seen = seen_answer(family.rosa)
    for outsider in [copy family.sam, copy family.leo, founder("Pat", "The Parks")] {
      expect outsider.send(Server.answers.mine()).is_empty()
      change = Edit.of(seen.value.words, "It was stolen.")
      expect outsider.send(Server.answers.revise(seen.value.id, change)) fails e
        and e.kind is :not_found
      expect outsider.send(Server.answers.discard(seen)) fails e and e.kind is :not_found
    }
  })
}

test "an answer is taken once, from a witness, by whoever is visiting them" with scenarios {
  play(() => {
    family = after_the_interview()
    again = Server.answers.write(id_of(family.rosa), family.asked.piano, "It was stolen.")
    expect family.maya.send(again) fails e and e.message.starts_with("You've already written")
    expect family.sam.send(again) fails e and e.message.starts_with("You have no visit")
    expect family.rosa.send(again) fails e and e.kind is :forbidden

    plan_visit(family.maya, family.leo)
    expect family.maya.send(
      Server.answers.write(id_of(family.leo), family.asked.piano, "Sold.")
    ) fails e and e.message.ends_with("Leo isn't a witness to this.")
  })
}

test "a save from an old screen doesn't undo the other's correction" with scenarios {
  play(() => {
    family = after_the_interview()
    seen = seen_answer(family.maya)
    reword(family.rosa, "Mama sold it.")
    change = Edit.of(seen.value.words, "Papa sold it for bread.")
    expect family.maya.send(Server.answers.revise(seen.value.id, change)) fails e
      and e.kind is :invalid
    expect family.maya.send(Server.answers.discard(seen)) fails e and e.kind is :invalid

    family.maya.send(Server.answers.discard(seen_answer(family.maya)))
    expect family.rosa.send(Server.answers.mine()).is_empty()
  })
}

test "an interviewer who is removed can no longer read the answer" with scenarios {
  play(() => {
    family = after_the_interview()
    family.sam.send(Server.family.set_standing(seat_of(family.maya), :left))
    expect family.maya.send(Server.answers.mine()) fails e and e.kind is :forbidden
    family.maya.send(Server.family.start("The Others"))
    expect family.maya.send(Server.answers.mine()).is_empty()
    expect first_answer(family.rosa).interviewer == "Maya"
  })
}
