import calls { Edit }
import tasks
import test_tabs { css }
import server/scenarios { TestClient, kill, start }
import ./answers { approve_first, first_answer, reword, seen_answer }
import ./book { read_book }
import ./cellar { Cellar, cellar }
import ./family { admit, asks_to_join, change_standing, founder, id_of, leaves }
import ./lives { lived, was_born }
import ./main { play }
import ./questions { asked }
import ./visits { plan_visit, seen_plan }

fn left_words(person: TestClient) -> List<Text> {
  listed = person.send(Server.left_behind.stories())
  expect person.send(Server.left_behind.count()) == listed.size
  listed.map(story => "{story.family_name}: {story.words}")
}

fn first_id(person: TestClient) -> StoryId { copy person.send(Server.left_behind.stories())[0].id }

test "a teller who was removed finds her story from another family, and takes it out"
    with scenarios, test_tabs {
  play(() => {
    family = cellar()
    Cellar { sam, rosa, ida, .. } = family
    approve_first(rosa)
    reword(sam, "In the attic.")
    old_screen = seen_answer(rosa)

    was_born(ida, 1940)
    lived(ida, "Hull", 1940)
    plan_visit(sam, ida)
    sam.send(Server.answers.write(id_of(ida), asked(sam, "Who came?", "Hull", 1950, 1950), "Max."))
    approve_first(ida)

    change_standing(family.sam, family.rosa, :left)
    rosa.send(Server.family.start("The Parks"))
    kill()
    start([])
    tab = rosa.open_tab("/answers")
    tab.click("1 story in the book of a family that you've left")
    expect tab.texts(css("article :is(span, h2, .words)"))
      == ["Leeds, 1945", "In the book of The Lewins", "Where did you hide?", "In the celar."]

    tab.click("Take it out of the book")
    tab.click("Take it out")
    expect tab.is_visible("You have none in the book of a family that you've left.")
    expect read_book(family.sam) == ["Who came? Ida to Sam: Max."] and family.status() == :open
    expect rosa.send(Server.answers.approve(old_screen)) fails e and e.kind is :not_found
  })
}

test "the first screen leads there for someone who is in no family" with scenarios, test_tabs {
  is_waiting = each(false, true)
  play(() => {
    family = cellar()
    approve_first(family.rosa)
    expect left_words(family.rosa).is_empty()
    expect not family.rosa.open_tab("/answers").screen().contains("you've left")

    leaves(family.rosa)
    if is_waiting { asks_to_join(family.rosa, family.sam) }
    tab = family.rosa.open_tab("/")
    tab.click("1 story in the book of a family that you've left")
    tab.click("Take it out of the book")
    tab.click("Take it out")
    expect read_book(family.sam).is_empty() and first_answer(family.sam).stage == :kept_private
  })
}

test "she has to be let in again to do anything else" with scenarios {
  play(() => {
    family = cellar()
    rosa = family.rosa
    approve_first(rosa)
    seen = seen_answer(rosa)
    change_standing(family.sam, family.rosa, :left)
    editing = Server.answers.revise(seen.value.id, Edit.of("In the celar.", "Upstairs."))
    expect rosa.send(editing) fails e and e.kind is :forbidden
    expect rosa.send(Server.answers.discard(seen)) fails e and e.kind is :forbidden

    id = first_id(rosa)
    rosa.send(Server.left_behind.take_out(id))
    expect rosa.send(Server.left_behind.take_out(id)) fails e and e.kind is :not_found
    expect rosa.send(Server.answers.approve(seen)) fails e and e.kind is :forbidden

    // An approval that was held up all this while doesn't put it back.
    admit(family.sam, rosa)
    expect rosa.send(Server.answers.approve(seen)) fails e and e.kind is :invalid
    approve_first(rosa)
    expect read_book(family.sam) == ["Where did you hide? Rosa to Sam: In the celar."]
  })
}

test "nobody else sees her story there, or can take it out" with scenarios {
  play(() => {
    family = cellar()
    approve_first(family.rosa)
    change_standing(family.sam, family.rosa, :left)
    leaves(family.ida)
    for other in [copy family.sam, copy family.ida, founder("Pat", "The Parks")] {
      expect left_words(other).is_empty()
      expect other.send(Server.left_behind.take_out(first_id(family.rosa))) fails e
        and e.kind is :not_found
    }

    expect read_book(family.sam) == ["Where did you hide? Rosa to Sam: In the celar."]
  })
}

test "each story is listed by itself, from every family that she has left" with scenarios {
  play(() => {
    family = cellar()
    Cellar { sam, rosa, ida, question_id, .. } = family
    approve_first(rosa)
    rosa.send(Server.visits.end(seen_plan(rosa)))
    ida.send(Server.lives.set_volunteering(true))
    plan_visit(ida, rosa)
    ida.send(Server.answers.write(id_of(rosa), question_id, "Downstairs."))
    approve_first(rosa)
    ida.send(Server.answers.write(id_of(rosa), asked(ida, "Why?", "Leeds", 1945, 1945), "Secret."))
    leaves(rosa)

    // Everyone leaves this one.
    pat = founder("Pat", "The Parks")
    admit(pat, rosa)
    was_born(rosa, 1936)
    lived(rosa, "York", 1950)
    pat.send(Server.lives.set_volunteering(true))
    plan_visit(pat, rosa)
    pat.send(Server.answers.write(id_of(rosa), asked(pat, "Who?", "York", 1960, 1960), "Max."))
    approve_first(rosa)
    expect left_words(rosa) == ["The Lewins: In the celar.", "The Lewins: Downstairs."]
    for person in [copy rosa, pat] { leaves(person) }

    rosa.send(Server.left_behind.take_out(first_id(rosa)))
    expect left_words(rosa) == ["The Lewins: Downstairs.", "The Parks: Max."]
    expect read_book(family.sam) == ["Where did you hide? Rosa to Ida: Downstairs."]
  })
}

test "a story comes out even if she's let in, and it's edited, at that moment" with scenarios {
  simulate(only: [], () => play(() => {
    family = cellar()
    approve_first(family.rosa)
    change_standing(family.sam, family.rosa, :left)
    asks_to_join(family.rosa, family.sam)
    id = first_id(family.rosa)
    _ = tasks.all(
      () => family.rosa.send(Server.left_behind.take_out(id)),
      () => {
        change_standing(family.sam, family.rosa, :member)
        reword(family.sam, "In the attic.")
      },
    )
    expect read_book(family.sam).is_empty()
  }))
}
