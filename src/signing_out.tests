// Signing out erases what isn't saved, so each button that does it has to ask first.
import test_tabs { BrowserTab, css, wait }
import server/scenarios { anonymous, checkpoint }
import ./account { mailed_code }
import ./answers { after_the_interview }
import ./cards { make_card }
import ./family { id_of }
import ./krakow { Krakow, krakow }
import ./lewins { lewins }
import ./main { play }
import ./questions { asked }
import ./reset
import ./screens { first_field }
import ./visits { plan_visit }

// Maya is visiting Rosa, and has that screen open.
fn on_the_visit(family: Krakow) -> BrowserTab {
  family.maya.send(Server.visits.plan(family.entry_id, none))
  family.maya.open_tab("/visits/{family.entry_id}")
}

fn open_card(tab: BrowserTab, family: Krakow) {
  tab.visit("/card#{make_card(family.sam, family.entry_id)}")
}

fn set_password_by_link(tab: BrowserTab, name: Str) {
  since = checkpoint()
  anonymous().send(Server.reset.send_link("{name}@example.com"))
  tab.visit("/reset#{mailed_code(name, since)}")
  tab.type("Password", "another-password")
  tab.click("Set password")
}

test "signing out asks before it erases an answer that's being typed" with scenarios, test_tabs {
  play(() => {
    family = lewins()
    plan_visit(family.maya, family.rosa)
    tab = family.maya.open_tab("/visits/{id_of(family.rosa)}")
    tab.type(css(first_field), "Papa so")
    tab.click("Sign out")
    tab.click("Stay signed in")
    expect tab.value(css(first_field)) == "Papa so"
  })
}

table Writing | field: Str                     | save: Str {
  answer      | ".prompt:first-child textarea" | ".prompt:first-child form button"
  change      | ".prompt:first-child textarea" | ".prompt:first-child form .primary"
  question    | "textarea"                     | "footer button"
}

type Then = stays | goes_elsewhere | reloads_elsewhere | saves

test "signing out asks first exactly when some writing isn't saved" with scenarios, test_tabs {
  set_time_limit(2m)
  writing = each(Writing.answer, :change, :question)
  then = each(Then.stays, :goes_elsewhere, :reloads_elsewhere, :saves)
  play(() => {
    family = if writing == :change { after_the_interview() } else { lewins() }
    if writing == :answer { plan_visit(family.maya, family.rosa) }
    tab = family.maya.open_tab(
      if writing == :question { "/ask" } else { "/visits/{id_of(family.rosa)}" }
    )
    if writing == :change { tab.click("Edit") }
    if writing == :question {
      tab.type("What do you want to know?", "Who had the shop?")
      tab.type("Where it happened", "Hull")
      tab.type("From", "1950")
    }

    tab.type(css(writing.field), "Nobody knew.")
    if then == :saves { tab.click(css(writing.save)) }
    if then is :goes_elsewhere | :reloads_elsewhere { tab.click("Book") }
    wait(2s)
    if then == :reloads_elsewhere { tab.reload() }

    tab.click("Sign out")
    if then != :saves { tab.click("Erase it and sign out") }
    wait(2s)
    expect tab.is_visible("Forgot your password?")
  })
}

test "a card's Sign out asks before it erases an answer" with scenarios, test_tabs {
  play(() => {
    family = krakow()
    tab = on_the_visit(family)
    tab.type(css(first_field), "Sold for flour.")
    open_card(tab, family)
    tab.click("Sign out")
    expect tab.is_visible("Sign out without saving?")
    tab.click("Stay signed in")
    tab.visit("/visits/{family.entry_id}")
    expect tab.value(css(first_field)) == "Sold for flour."

    open_card(tab, family)
    tab.click("Sign out")
    tab.click("Erase it and sign out")
    expect tab.is_visible("This card is for Rosa.") and tab.is_visible("Choose a sign-in name")
  })
}

test "Sign in with it asks before it erases someone else's answer" with scenarios, test_tabs {
  play(() => {
    family = krakow()
    tab = on_the_visit(family)
    tab.type(css(first_field), "Sold for flour.")
    set_password_by_link(tab, "Ida")
    tab.click("Sign in with it")
    expect tab.is_visible("Sign out without saving?")
    tab.click("Stay signed in")
    tab.visit("/visits/{family.entry_id}")
    expect tab.value(css(first_field)) == "Sold for flour."
  })
}

table Way     | button: Str {
  header      | "Sign out"
  card        | "Sign out"
  mailed_link | "Sign in with it"
}

type Unsaved = nothing | answer | question | reworded_question

test "every way of signing out asks exactly when something isn't saved, in any tab"
    with scenarios, test_tabs {
  set_time_limit(3m)
  way = each(Way.header, :card, :mailed_link)
  unsaved = each(Unsaved.nothing, :answer, :question, :reworded_question)
  play(() => {
    family = krakow()
    first = on_the_visit(family)
    match unsaved {
      :nothing => {}
      :answer => first.type(css(first_field), "Sold for flour.")
      :question => first.visit("/ask")
      :reworded_question => {
        first.visit("/questions/{asked(family.maya, "The shop?", "Kraków", 1950, 1950)}")
        first.click("Edit")
      }
    }

    if unsaved is :question | :reworded_question { first.type("What do you want to know?", "Who?") }
    wait(2s)
    tab = family.maya.open_tab("/")
    if way == :card { open_card(tab, family) }
    if way == :mailed_link { set_password_by_link(tab, "Ida") }
    tab.click(way.button)
    if unsaved != :nothing { tab.click("Erase it and sign out") }
    wait(2s)
    tab.visit("/")
    expect tab.is_visible("Forgot your password?")
  })
}

test "a rewording that's saved or given up leaves nothing to ask about" with scenarios, test_tabs {
  ending: Str? = each(none, "Cancel", "Save")
  play(() => {
    family = krakow()
    tab = family.sam.open_tab("/questions/{family.piano}")
    tab.click("Edit")
    tab.type("What do you want to know?", "Who?")
    wait(2s)
    if ending is some(button) { tab.click(button) } else { tab.press("escape") }
    expect tab.screen().contains("Who?") == (ending == "Save")
    tab.click("Sign out")
    expect tab.is_visible("Forgot your password?")
  })
}
