// An interview and its approval, as the two people see them on their screens.
import test_tabs { BrowserTab, css, wait }
import server/scenarios
import ./answers { after_the_interview, approve_first, first_answer, reword }
import ./family { id_of }
import ./krakow { Krakow, krakow }
import ./lewins { lewins }
import ./main { play }
import ./overview { suggested_names }
import ./screens { first_field }
import ./visits { plan_visit }

fn write_first(tab: BrowserTab, words: Str) {
  tab.type(css(first_field), words)
  tab.click(css(".prompt:first-child button"))
}

test "an answer is written, corrected on request, and approved" with scenarios, test_tabs {
  play(() => {
    family = lewins()
    plan_visit(family.maya, family.rosa)
    maya = family.maya.open_tab("/visits/{id_of(family.rosa)}")
    write_first(maya, "Papa sold it.")
    expect maya.is_visible("Waiting for Rosa to approve. Only you and Rosa can see it.")
    expect not maya.is_visible("Approve and share") and maya.count(css(".count")) == 0

    rosa = family.rosa.open_tab("/")
    expect rosa.is_visible("1 answer is waiting for you.")
    rosa.click("Read now")
    rosa.click("Ask for a change")
    rosa.type("What should Maya change?", "It was Mama.")
    rosa.click("Send")
    expect rosa.count(css(".count")) == 0

    wait(5s)
    expect maya.is_visible("Rosa asked for a change: It was Mama.")
    expect maya.texts(css(".count")) == ["1 waiting"]
    maya.click("Edit")
    maya.type("The answer", "Mama sold it.")
    maya.click("Save the change")

    rosa.reload()
    expect rosa.texts(css(".words")) == ["Mama sold it."] and rosa.count(css(".request")) == 0
    rosa.click("Approve and share")
    expect rosa.is_visible("Approved, and in the family book.")
  })
}

test "the suggestion moves on once an answer is approved, and not before"
    with scenarios, test_tabs {
  play(() => {
    family = after_the_interview()
    family.maya.send(Server.answers.write(id_of(family.rosa), family.asked.lodger, "Mr. Pike."))
    tab = family.sam.open_tab("/")
    expect suggested_names(tab) == ["Rosa", "Ida"] and tab.is_visible("4 of 7")

    for _ in 0..2 { approve_first(family.rosa) }
    wait(5s)
    expect suggested_names(tab) == ["Leo", "Ida"] and tab.is_visible("3 of 5")
  })
}

test "an answer is saved once, even if the reply is lost" with scenarios, test_tabs {
  play(() => {
    family = lewins()
    plan_visit(family.maya, family.rosa)
    tab = family.maya.open_tab("/visits/{id_of(family.rosa)}")
    tab.set_network(:lost_reply(1))
    write_first(tab, "Papa sold it.")
    wait(1m)
    expect tab.texts(css(".words")) == ["Papa sold it."]
    expect not tab.screen().contains("already written")
  })
}

test "typing that isn't saved yet comes back after a reload" with scenarios, test_tabs {
  play(() => {
    family = lewins()
    plan_visit(family.maya, family.rosa)
    tab = family.maya.open_tab("/visits/{id_of(family.rosa)}")
    tab.type(css(first_field), "Papa so")
    wait(2s)
    tab.reload()
    expect tab.value(css(first_field)) == "Papa so"
  })
}

test "Approve is refused once if the words changed under the teller" with scenarios, test_tabs {
  play(() => {
    family = after_the_interview()
    tab = family.rosa.open_tab("/answers")
    tab.hide()
    reword(family.maya, "Papa gambled it away.")
    tab.show()
    tab.click("Approve and share")
    expect tab.screen().contains("has changed since")
    expect first_answer(family.rosa).stage == :awaiting_approval
  })
}

test "opening the editor doesn't lose a request that's being typed" with scenarios, test_tabs {
  play(() => {
    tab = after_the_interview().rosa.open_tab("/answers")
    tab.click("Ask for a change")
    tab.type("What should Maya change?", "Leave Papa out.")
    tab.click("Edit")
    tab.click(css("form:has(.prose) button", text: "Cancel"))
    expect tab.value("What should Maya change?") == "Leave Papa out."
  })
}

test "whatever the teller has open, the first Approve after another's edit is stopped"
    with scenarios, test_tabs {
  opened: Str? = each(none, "Ask for a change", "Edit")
  play(() => {
    family = after_the_interview()
    tab = family.rosa.open_tab("/answers")
    if opened is some(button) { tab.click(button) }
    reword(family.maya, "Papa gambled it away.")
    wait(5s)
    if opened is not none { tab.click("Cancel") }
    tab.click("Approve and share")
    expect first_answer(family.rosa).stage == :awaiting_approval

    wait(3s)
    tab.click("Approve and share")
    expect first_answer(family.rosa).stage == :approved
  })
}

test "the teller is shown what changed since they approved" with scenarios, test_tabs {
  play(() => {
    family = after_the_interview()
    approve_first(family.rosa)
    maya = family.maya.open_tab("/answers")
    expect not maya.is_visible("Delete")
    maya.click("Edit")
    expect maya.has_text(
      css(".alert"),
      "The family will see the approved words until Rosa approves",
    )
    maya.type("The answer", "Mama sold it.")
    maya.click("Save the change")

    rosa = family.rosa.open_tab("/answers")
    expect rosa.texts(css("del")) == ["Papa"] and rosa.texts(css("ins")) == ["Mama"]
  })
}

test "a teller who keeps an answer private is no longer reminded of it" with scenarios, test_tabs {
  play(() => {
    family = after_the_interview()
    tab = family.rosa.open_tab("/answers")
    tab.click("Keep it private")
    expect tab.count(css(".count")) == 0 and first_answer(family.maya).stage == :kept_private
    tab.click("Approve and share")
    wait(3s)
    tab.click("Take it out of the book")
    expect tab.is_visible("You're keeping this private. Only you and Maya can see it.")
    tab.click("Delete")
    tab.click("Delete it")
    expect tab.count(css(".words")) == 0 and tab.count(css(".empty")) == 1
  })
}

test "what's still to do comes first, on a visit and among one's answers"
    with scenarios, test_tabs {
  play(() => {
    family = after_the_interview()
    approve_first(family.rosa)
    rosa_id = id_of(family.rosa)
    family.maya.send(Server.answers.write(rosa_id, family.asked.leaving, "To find work."))
    family.rosa.send(Server.answers.make_private(first_answer(family.rosa).wording.id))
    family.maya.send(Server.answers.write(rosa_id, family.asked.wedding, "Max."))

    rosa = family.rosa.open_tab("/answers")
    expect rosa.texts(css(".words")) == ["Max.", "To find work.", "Papa sold it."]
    expect rosa.count(css("span", text: "You told Maya")) == 3
    expect family.maya.open_tab("/answers").count(css("span", text: "Rosa told you")) == 3

    sam = family.sam.open_tab("/visits/{rosa_id}")
    expect sam.texts(css(".age")) == ["Aged 11", "Aged 14", "Aged 25", "Aged 7"]
    expect sam.texts(css(".prompt .badge")) == ["Answered"]
    expect sam.count(css(".words")) == 0 and sam.count(css("textarea")) == 0
  })
}

// Fills the field with a character that takes four bytes, first with one too many.
fn fill_to_the_limit(tab: BrowserTab, field: Str, limit: Int, button: Str) -> Text {
  tab.type(field, "")
  tab.paste(field, "𠮷".repeat(limit + 1))
  tab.click(button)
  expect tab.screen().contains("{limit.with_commas()} characters.")
  tab.press_in(field, "backspace")
  wait(3s)
  tab.click(button)
  "𠮷".repeat(limit)
}

test "each kind of text is saved up to its limit in characters, and refused past it"
    with scenarios, test_tabs {
  set_time_limit(2m)
  play(() => {
    Krakow { sam, maya, ida, leaving, .. } = krakow()
    editor = sam.open_tab("/questions/{leaving}")
    editor.click("Edit")
    text = fill_to_the_limit(editor, "What do you want to know?", 300, "Save")
    editor.click("Edit")
    background = fill_to_the_limit(editor, "The story so far", 5_000, "Save")

    plan_visit(maya, ida)
    visit = maya.open_tab("/visits/{id_of(ida)}")
    words = fill_to_the_limit(visit, "What Ida said", 20_000, "Save for Ida to approve")
    hers = ida.open_tab("/answers")
    hers.click("Ask for a change")
    request = fill_to_the_limit(hers, "What should Maya change?", 1_000, "Send")

    saved = first_answer(maya)
    expect saved.wording.asking.text == text and saved.wording.asking.background == background
    expect saved.wording.words == words
    expect saved.stage is :change_requested(sent) and sent == request
  })
}
