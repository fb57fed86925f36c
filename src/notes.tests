// What's written down for someone who is only pencilled in.
import calls { Edit }
import test_tabs { css }
import server/scenarios
import ./answers { first_answer, reword, seen_answer }
import ./entries { remove_rosa }
import ./family { id_of }
import ./krakow { Krakow, krakow }
import ./main { play }
import ./questions
import ./visits

test "a note changes nobody else's screens" with scenarios, test_tabs {
  play(() => {
    family = krakow()
    Krakow { sam, maya, ida, entry_id, .. } = family
    tab = maya.open_tab("/visits/{entry_id}")
    tab.click("I'll make this visit")
    before_the_note = (family.screens_of(sam), family.screens_of(ida))

    tab.type(css(".prompt:first-child textarea"), "Sold for flour.")
    tab.click(css(".prompt:first-child button", text: "Save as a note"))
    expect tab.texts(css(".words")) == ["Sold for flour."]
    expect tab.texts(css(".privacy")) == [
      "This is a note, which only you can see. You can pass it on once Rosa has joined by a card.",
    ]
    expect tab.texts(css(".answer-buttons button")) == ["Edit", "Delete"]
    expect (family.screens_of(sam), family.screens_of(ida)) == before_the_note
    expect sam.send(Server.questions.one(family.piano)).status == :open
  })
}

test "only its interviewer can edit or delete a note, and nobody can approve it" with scenarios {
  play(() => {
    family = krakow()
    Krakow { sam, maya, ida, .. } = family
    family.take_note()
    seen = seen_answer(maya)
    expect maya.send(Server.answers.approve(seen)) fails e and e.kind is :forbidden
    for other in [copy sam, copy ida] {
      change = Edit.of(seen.value.words, "Stolen.")
      expect other.send(Server.answers.approve(seen)) fails e and e.kind is :not_found
      expect other.send(Server.answers.revise(seen.value.id, change)) fails e
        and e.kind is :not_found
      expect other.send(Server.answers.discard(seen)) fails e and e.kind is :not_found
    }

    reword(maya, "Sold for bread.")
    expect first_answer(maya).wording.words == "Sold for bread." and family.book().is_empty()
    expect maya.send(Server.answers.discard(seen)) fails e and e.kind is :invalid
    maya.send(Server.answers.discard(seen_answer(maya)))
    expect maya.send(Server.answers.mine()).is_empty()
  })
}

test "a note is taken once, from a witness, by whoever is visiting them" with scenarios {
  play(() => {
    family = krakow()
    Krakow { sam, maya, entry_id, flood, piano, leaving, .. } = family
    family.take_note()
    expect maya.send(Server.answers.write(entry_id, piano, "Stolen.")) fails e
      and e.message.starts_with("You've already written")
    expect maya.send(Server.answers.write(entry_id, flood, "Wet.")) fails e
      and e.message.ends_with("Rosa isn't a witness to this.")
    expect sam.send(Server.answers.write(entry_id, leaving, "At night.")) fails e
      and e.kind is :forbidden
  })
}

test "only whoever is visiting an entry says what they don't remember" with scenarios, test_tabs {
  play(() => {
    family = krakow()
    Krakow { sam, maya, ida, entry_id, .. } = family
    expect family.mark_leaving(maya, entry_id, true) fails e and e.kind is :forbidden
    family.take_note()
    tab = maya.open_tab("/visits/{entry_id}")
    tab.click(css(".prompt:last-child button", text: "Rosa doesn't remember this"))
    for other in [copy sam, copy ida] {
      for is_forgotten in [false, true] {
        expect family.mark_leaving(other, entry_id, is_forgotten) fails e and e.kind is :forbidden
      }

      expect other.open_tab("/visits/{entry_id}").count(css(".prompt button")) == 0
    }

    expect family.suggested() == ["Rosa: The piano?", "Ida: The leaving?"]
    tab.click("It's come back to Rosa")
    expect family.suggested() == ["Rosa: The piano? The leaving?"]

    // Someone who has an account speaks for themselves.
    maya.send(Server.visits.plan(id_of(ida), none))
    expect family.mark_leaving(maya, id_of(ida), true) fails e and e.kind is :not_found
  })
}

test "a removed entry's note can only be read or deleted" with scenarios, test_tabs {
  play(() => {
    family = krakow()
    Krakow { sam, maya, entry_id, .. } = family
    family.take_note()
    remove_rosa(sam, entry_id)
    expect reword(maya, "Sold for bread.") fails e and e.kind is :forbidden

    tab = maya.open_tab("/answers")
    expect tab.is_visible("Rosa told you") and tab.texts(css(".words")) == ["Sold for flour."]
    expect tab.has_text(
      css(".privacy"),
      "It can't be passed on, as Rosa is no longer in the family.",
    )
    expect tab.texts(css(".answer-buttons button")) == ["Delete"]
    tab.click("Delete")
    tab.click("Delete it")
    expect maya.send(Server.answers.mine()).is_empty()
  })
}
