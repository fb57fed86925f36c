// What's written down for someone who is only pencilled in.
import calls { Edit, Seen }
import test_tabs { css, wait }
import server/scenarios { TestClient }
import ./answers { approve_first, first_answer, reword, seen_answer }
import ./book { read_book }
import ./entries { remove_rosa }
import ./family { asks_to_join, change_standing, id_of, leaves }
import ./krakow { Krakow, krakow }
import ./main { play }
import ./overview { suggested }
import ./questions { Asking, change_question, saved_asking }
import ./screens { first_field, screens_of }
import ./visits { seen_plan }

pub fn pass_first_on(interviewer: TestClient) {
  interviewer.send(Server.answers.pass_on(seen_answer(interviewer)))
}

test "a note changes nobody else's screens" with scenarios, test_tabs {
  set_time_limit(120s)
  play(() => {
    family = krakow()
    Krakow { sam, maya, ida, entry_id, piano, .. } = family
    tab = maya.open_tab("/visits/{entry_id}")
    tab.click("I'll make this visit")
    before_the_note = [copy sam, copy ida].map(it => screens_of(it, entry_id, piano))

    tab.type(css(first_field), "Sold for flour.")
    tab.click(css(".prompt:first-child button", text: "Save as a note"))
    expect tab.texts(css(".words")) == ["Sold for flour."]
    expect tab.texts(css(".privacy")) == [
      "This is a note, which only you can see. You can pass it on once Rosa has joined by a card.",
    ]
    expect tab.texts(css(".answer-buttons button")) == ["Edit", "Delete"]
    expect [copy sam, copy ida].map(it => screens_of(it, entry_id, piano)) == before_the_note
    expect sam.send(Server.questions.one(piano)).status == :open
  })
}

test "only its interviewer can edit or delete a note, and nobody can approve it" with scenarios {
  play(() => {
    family = krakow()
    Krakow { sam, maya, ida, .. } = family
    family.take_note()
    seen = seen_answer(maya)
    expect maya.send(Server.answers.approve(seen)) fails e and e.kind is :forbidden
    for other in [copy sam, copy ida] {
      change = Edit.of(seen.value.words, "Stolen.")
      expect other.send(Server.answers.approve(seen)) fails e and e.kind is :not_found
      expect other.send(Server.answers.revise(seen.value.id, change)) fails e
        and e.kind is :not_found
      expect other.send(Server.answers.discard(seen)) fails e and e.kind is :not_found
    }

    reword(maya, "Sold for bread.")
    expect first_answer(maya).wording.words == "Sold for bread."
      and read_book(family.sam).is_empty()
    expect maya.send(Server.answers.discard(seen)) fails e and e.kind is :invalid
    maya.send(Server.answers.discard(seen_answer(maya)))
    expect maya.send(Server.answers.mine()).is_empty()
  })
}

test "a note is taken once, from a witness, by whoever is visiting them" with scenarios {
  play(() => {
    family = krakow()
    Krakow { sam, maya, entry_id, flood, piano, leaving, .. } = family
    family.take_note()
    expect maya.send(Server.answers.write(entry_id, piano, "Stolen.")) fails e
      and e.message.starts_with("You've already written")
    expect maya.send(Server.answers.write(entry_id, flood, "Wet.")) fails e
      and e.message.ends_with("Rosa isn't a witness to this.")
    expect sam.send(Server.answers.write(entry_id, leaving, "At night.")) fails e
      and e.kind is :forbidden
  })
}

test "only whoever is visiting an entry says what they don't remember" with scenarios, test_tabs {
  play(() => {
    family = krakow()
    Krakow { sam, maya, ida, entry_id, .. } = family
    expect family.mark_leaving(maya, entry_id, true) fails e and e.kind is :forbidden
    family.take_note()
    tab = maya.open_tab("/visits/{entry_id}")
    tab.click(css(".prompt:last-child button", text: "Rosa doesn't remember this"))
    for other in [copy sam, copy ida] {
      for is_forgotten in [false, true] {
        expect family.mark_leaving(other, entry_id, is_forgotten) fails e and e.kind is :forbidden
      }

      expect other.open_tab("/visits/{entry_id}").count(css(".prompt button")) == 0
    }

    expect suggested(family.sam) == ["Rosa: The piano?", "Ida: The leaving?"]
    tab.click("It's come back to Rosa")
    expect suggested(family.sam) == ["Rosa: The piano? The leaving?"]

    // Someone who has an account speaks for themselves.
    maya.send(Server.visits.plan(id_of(ida), none))
    expect family.mark_leaving(maya, id_of(ida), true) fails e and e.kind is :not_found
  })
}

test "a removed entry's note can only be read or deleted" with scenarios, test_tabs {
  play(() => {
    family = krakow()
    Krakow { sam, maya, entry_id, .. } = family
    family.take_note()
    remove_rosa(sam, entry_id)
    expect reword(maya, "Sold for bread.") fails e and e.kind is :forbidden
    expect pass_first_on(maya) fails e and e.kind is :invalid

    tab = maya.open_tab("/answers")
    expect tab.is_visible("Rosa told you") and tab.texts(css(".words")) == ["Sold for flour."]
    expect tab.has_text(
      css(".privacy"),
      "It can't be passed on, as Rosa is no longer in the family.",
    )
    expect tab.texts(css(".answer-buttons button")) == ["Delete"]
    tab.click("Delete")
    tab.click("Delete it")
    expect maya.send(Server.answers.mine()).is_empty()
  })
}

// ## Once the entry has been taken over

test "a note stays with its interviewer until she passes it on" with scenarios, test_tabs {
  set_time_limit(2m)
  play(() => {
    family = krakow()
    maya = family.maya
    family.take_note()
    expect pass_first_on(maya) fails e and e.kind is :invalid
    rosa = family.rosa_joins()
    maya.send(Server.visits.end(seen_plan(rosa)))
    with_the_note = screens_of(rosa, family.entry_id, family.piano)
    expect with_the_note.all(screen => not screen.contains("flour"))
    expect rosa.send(Server.family.me()).waiting_answers == 0
    expect rosa.send(Server.answers.pass_on(seen_answer(maya))) fails e and e.kind is :not_found
    expect rosa.send(Server.answers.approve(seen_answer(maya))) fails e and e.kind is :not_found

    tab = maya.open_tab("/")
    tab.click("Read now")
    expect tab.has_text(css(".privacy"), "It's ready to pass on.")
    for fact in ["Sam made the card", "used on Mar 1, 2027", "check with Rosa"] {
      expect tab.has_text(css(".check-first"), fact)
    }

    tab.click("Pass it on")
    tab.click("Yes, pass it on")
    expect tab.texts(css(".privacy"))
      == ["Waiting for Rosa to approve. Only you and Rosa can see it."]
    expect read_book(family.sam).is_empty() and pass_first_on(maya) fails _

    hers = rosa.open_tab("/")
    expect hers.is_visible("1 answer is waiting for you.")
    hers.click("Read now")
    hers.click("Approve and share")
    expect read_book(family.sam) == ["The piano? Rosa to Maya: Sold for flour."]
  })
}

test "an organizer who uses his own card reads nothing from a screen that was left open"
    with scenarios, test_tabs {
  set_time_limit(120s)
  is_stale = each(true, false)
  play(() => {
    family = krakow()
    Krakow { sam, maya, entry_id, piano, .. } = family
    family.take_note()
    tab = maya.open_tab("/visits/{entry_id}")
    tab.type("What Rosa said", "By night.")
    if is_stale { tab.set_network(:offline) }
    impostor = family.rosa_joins()
    before_the_words = [copy sam, copy impostor].map(it => screens_of(it, entry_id, piano))
    wait(5s)
    expect tab.is_visible("Pencilled in by Maya") == is_stale
    expect tab.count(css(".taken-over")) == if is_stale { 0 } else { 1 }

    tab.click("Save as a note")
    tab.set_network(:ok)
    wait(40s)
    expect tab.texts(css(".words")) == ["Sold for flour.", "By night."]
    expect tab.texts(css(".check-first")).count(text => text.starts_with("Sam made the card")) == 2
    expect [copy sam, copy impostor].map(it => screens_of(it, entry_id, piano)) == before_the_words
    for account in [sam, impostor] { expect account.send(Server.answers.mine()).is_empty() }

    for _ in 0..2 { maya.send(Server.answers.discard(seen_answer(maya))) }
    expect maya.send(Server.answers.mine()).is_empty()
  })
}

test "an old screen can still end the visit" with scenarios {
  play(() => {
    family = krakow()
    family.take_note()
    visit = family.maya.send(Server.visits.sheet(family.entry_id)).visit else panic("it's planned")
    rosa = family.rosa_joins()
    family.maya.send(Server.visits.end(Seen.of(visit.plan)))
    expect rosa.send(Server.visits.sheet(id_of(rosa))).visit is none
  })
}

test "an entry's screen that was left open can still set the day" with scenarios, test_tabs {
  play(() => {
    family = krakow()
    family.maya.send(Server.visits.plan(family.entry_id, none))
    tab = family.maya.open_tab("/visits/{family.entry_id}")
    rosa = family.rosa_joins()
    wait(each(0s, 5s))
    tab.type("Day", "2028-04-02")
    tab.click("Set the day")
    expect rosa.open_tab("/").texts(css(".planned :is(a, small)"))
      == ["Maya is visiting Rosa", "On April 2, 2028"]
  })
}

test "a note counts as its interviewer's one answer" with scenarios {
  play(() => {
    family = krakow()
    Krakow { maya, entry_id, piano, leaving, .. } = family
    family.take_note()
    rosa_id = id_of(family.rosa_joins())
    maya.send(Server.answers.write(rosa_id, leaving, "By night."))
    for teller_id in [rosa_id, entry_id] {
      for question_id in [copy piano, copy leaving] {
        expect maya.send(Server.answers.write(teller_id, question_id, "Again.")) fails e
          and e.message.starts_with("You've already written")
      }

      expect maya.send(Server.visits.sheet(teller_id)).prompts
          .map(it => it.answer?.wording.words else "-")
        == ["Sold for flour.", "By night."]
    }
  })
}

test "a note is only passed on while its teller is in the family" with scenarios {
  play(() => {
    family = krakow()
    Krakow { sam, maya, .. } = family
    family.take_note()
    rosa = family.rosa_joins()
    leaves(rosa)
    asks_to_join(rosa, sam)
    expect first_answer(maya).stage == :stranded_note and pass_first_on(maya) fails _

    change_standing(sam, rosa, :member)
    reword(maya, "Sold for bread.")
    pass_first_on(maya)
    approve_first(rosa)
    expect read_book(family.sam) == ["The piano? Rosa to Maya: Sold for bread."]
  })
}

test "a note is passed on with the notice that its question has changed" with scenarios {
  play(() => {
    family = krakow()
    Krakow { sam, maya, piano, .. } = family
    family.take_note()
    asking = saved_asking(sam, piano)
    _ = change_question(sam, piano, saved => Asking { ..saved, place: "Hull" })
    sam.send(Server.questions.set_aside(piano, true))
    rosa = family.rosa_joins()
    expect first_answer(maya).earlier_asking == asking

    pass_first_on(maya)
    expect first_answer(rosa).earlier_asking == asking
    expect approve_first(rosa) fails e and e.message.ends_with("isn't a witness to this.")
  })
}

// ## A note that isn't saved yet

test "an unsaved note can be found once its teller has joined, and is still a note"
    with scenarios, test_tabs {
  set_time_limit(120s)
  play(() => {
    family = krakow()
    Krakow { maya, entry_id, piano, .. } = family
    maya.send(Server.visits.plan(entry_id, none))
    tab = maya.open_tab("/visits/{entry_id}")
    tab.type(css(first_field), "Sold for flour.")
    tab.click("Home")
    rosa = family.rosa_joins()
    before_the_words = screens_of(rosa, entry_id, piano)
    wait(5s)

    tab.click("You're visiting Rosa")
    expect tab.screen().contains("Someone has used the card, and joined as Rosa.")
    tab.click("Go to what you typed")
    expect tab.value(css(first_field)) == "Sold for flour."
    tab.click(css(".prompt:first-child button", text: "Save as a note"))
    expect first_answer(maya).stage is :ready_note(_)
    expect screens_of(rosa, entry_id, piano) == before_the_words

    tab.click("their own screen")
    expect not tab.screen().contains("used the card, and joined")
    pass_first_on(maya)
    expect first_answer(rosa).wording.words == "Sold for flour."
  })
}

// What Maya does between typing and looking for her words.
type Meanwhile = only_waits | reloads | opens_another_tab | ends_the_visit | writes_an_answer

test "whatever was typed for an entry is offered on its teller's screen, and only to its typist"
    with scenarios, test_tabs {
  set_time_limit(3m)
  is_edit = each(false, true)
  meanwhile =
    each(Meanwhile.only_waits, :reloads, :opens_another_tab, :ends_the_visit, :writes_an_answer)
  play(() => {
    family = krakow()
    Krakow { sam, maya, entry_id, leaving, .. } = family
    family.take_note()
    var tab = maya.open_tab("/visits/{entry_id}")
    if is_edit { tab.click("Edit") }
    tab.type(if is_edit { "The answer" } else { "What Rosa said" }, "By night.")
    tab.click("Home")
    rosa = family.rosa_joins()
    match meanwhile {
      :only_waits => {}
      :reloads => tab.reload()
      :opens_another_tab => tab = maya.open_tab("/")
      :ends_the_visit => maya.send(Server.visits.end(seen_plan(rosa)))
      :writes_an_answer => maya.send(Server.answers.write(id_of(rosa), leaving, "By day."))
    }

    wait(5s)
    tab.click("Family")
    tab.click(css(".people a", text: "Rosa"))
    tab.click("Go to what you typed")
    expect tab.screen().contains("By night.")
    for other in [sam, copy rosa] {
      expect not other.open_tab("/visits/{id_of(rosa)}").is_visible("Go to what you typed")
    }
  })
}
