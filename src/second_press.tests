// Pressing the same spot twice. These need a layout, so they run in Chromium.
import calls { Edit }
import test_tabs { BoundingBox, BrowserTab, becomes_true, css, wait }
import server/scenarios
import ./account { joined }
import ./answers { approve_first, first_answer, reword }
import ./book { read_book }
import ./family { asking, family_id_of, id_of, leaves }
import ./krakow { Krakow, krakow }
import ./main { play }
import ./questions { asked }
import ./visits { plan_visit }

// A point of the window, whatever is drawn there.
data Point { x: F64, y: F64 }

// `across` is 0 at the target's left-hand end, and 1 at its right.
fn point_in(tab: BrowserTab, target: Str, across: F64 = 0.5) -> Point {
  tab.hover(target)  // which scrolls to it
  box = tab.bounding_box(target)
  Point { x: box.x + box.width * across, y: box.y + box.height / 2.0 }
}

fn tap_at(tab: BrowserTab, point: Point) {
  on_top = css(if tab.count(css("dialog")) > 0 { "dialog" } else { "html" })
  box = tab.bounding_box(on_top)
  tab.finger_down(on_top, point.x - box.x, point.y - box.y)
  tab.finger_up()
}

fn tap_twice(tab: BrowserTab, point: Point) {
  tap_at(tab, point)
  wait(600ms)
  tap_at(tab, point)
}

fn with_idas_answer() -> Krakow {
  family = krakow()
  plan_visit(family.maya, family.ida)
  family.maya.send(Server.answers.write(id_of(family.ida), family.leaving, "By night."))
  family
}

const first_approve = ".prompt:first-child .primary"

test "a second tap doesn't approve the next answer" with scenarios, test_tabs {
  set_time_limit(3m)
  pause = each(20ms, 600ms, 1.5s)
  (is_phone, is_slow) = each((false, false), (true, false), (false, true))
  play(() => {
    family = with_idas_answer()
    Krakow { sam, maya, ida, .. } = family
    school = asked(sam, "The school?", "Kraków", 1950, 1950)
    maya.send(Server.answers.write(id_of(ida), school, "Nuns."))
    tab = ida.open_tab("/answers")
    if is_phone { tab.resize(390, 800) }
    if is_slow { tab.set_network(:late_reply(1s)) }

    point = point_in(tab, css(first_approve))
    tap_at(tab, point)
    expect becomes_true(5s, () => tab.texts(css(".words")) == ["Nuns.", "By night."])
    wait(pause)
    tap_at(tab, point)
    wait(3s)
    expect read_book(family.sam) == ["The leaving? Ida to Maya: By night."]
    expect first_answer(ida).stage == :awaiting_approval

    tap_at(tab, point)
    expect read_book(family.sam)
      == ["The leaving? Ida to Maya: By night.", "The school? Ida to Maya: Nuns."]
  })
}

test "a second tap doesn't undo an approval, or put a story back" with scenarios, test_tabs {
  play(() => {
    family = with_idas_answer()
    tab = family.ida.open_tab("/answers")
    tap_twice(tab, point_in(tab, "Approve and share", 0.95))
    expect read_book(family.sam) == ["The leaving? Ida to Maya: By night."]

    wait(1m)
    tap_twice(tab, point_in(tab, "Take it out of the book", 0.05))
    expect read_book(family.sam).is_empty() and first_answer(family.ida).stage == :kept_private
  })
}

test "a second tap doesn't let the next person in" with scenarios, test_tabs {
  play(() => {
    sam = krakow().sam
    (max, zoe) = (asking(sam, "Max"), asking(sam, "Zoe"))
    tab = sam.open_tab("/family")
    tap_twice(tab, point_in(tab, "Let Max in"))
    expect max.send(Server.family.me()).standing == :member
    expect zoe.send(Server.family.me()).standing == :waiting
  })
}

// ## Every decision

// `opener` is the button that has to be pressed first, if there is one.
table Decision             | button: Str               | opener: Str? {
  approving                | "Approve and share"       | none
  keeping_private          | "Keep it private"         | none
  requesting               | "Send"                    | "Ask for a change"
  correcting               | "Save the change"         | "Edit"
  deleting                 | "Delete it"               | "Delete"
  taking_out               | "Take it out of the book" | none
  approving_an_edit        | "Approve the new words"   | none
  keeping_old_words        | "Keep the old words"      | none
  taking_out_after_leaving | "Take it out"             | "Take it out of the book"
  passing_on               | "Yes, pass it on"         | "Pass it on"
  letting_in               | "Let in"                  | none
  turning_away             | "Turn away"               | none
  asking_to_join           | "Ask to join"             | none
  taking_back              | "Take back my request"    | none
}

// Returns a screen that offers the decision, on two things if it can.
fn screen_for(decision: Decision) -> BrowserTab {
  family = krakow()
  Krakow { sam, maya, ida, entry_id, piano, leaving, .. } = family
  match decision {
    :letting_in | :turning_away => {
      for name in ["Max", "Zoe"] { _ = asking(sam, name) }
      sam.open_tab("/family")
    }
    :asking_to_join => joined("Max").open_tab("/join/{family_id_of(sam)}")
    :taking_back => asking(sam, "Max").open_tab("/")
    :passing_on => {
      family.take_note()
      maya.send(Server.answers.write(entry_id, leaving, "By night."))
      _ = family.rosa_joins()
      maya.open_tab("/answers")
    }
    else => idas_screen_for(decision, family)
  }
}

fn idas_screen_for(decision: Decision, family: Krakow) -> BrowserTab {
  Krakow { sam, maya, ida, leaving, .. } = family
  has_edits = decision is :approving_an_edit | :keeping_old_words
  plan_visit(maya, ida)
  for question_id in [leaving, asked(sam, "The school?", "Kraków", 1950, 1950)] {
    maya.send(Server.answers.write(id_of(ida), question_id, "Yes."))
    if has_edits or decision is :taking_out | :taking_out_after_leaving { approve_first(ida) }
  }

  if has_edits {
    for answer in maya.send(Server.answers.mine()) {
      _ = maya.send(Server.answers.revise(answer.wording.id, Edit.of("Yes.", "No.")))
    }
  }

  if decision != :taking_out_after_leaving { return ida.open_tab("/answers") }
  leaves(ida)
  ida.open_tab("/left-behind")
}

// A dialog is drawn halfway down, so these put its button over one of the next card's.
table phone_height(decision: Decision) -> Int {
  :deleting   => 800
  :passing_on => 976
  else        => 1100
}

// The first button that has these words.
fn first_box(tab: BrowserTab, button: Str) -> BoundingBox {
  copy tab.bounding_boxes(css("button", text: button))[0]
}

fn middle_of(box: BoundingBox) -> Point {
  Point { x: box.x + box.width / 2.0, y: box.y + box.height / 2.0 }
}

test "for two seconds after any decision, no press where its button was does anything"
    with scenarios, test_tabs {
  set_time_limit(10m)
  decision = Decision.all[each(0..Decision.all.size)]
  play(() => {
    tab = screen_for(decision)
    tab.resize(390, phone_height(decision))
    if decision.opener is some(opener) {
      tap_at(tab, middle_of(first_box(tab, opener)))
      wait(3s)
    }

    if decision is :requesting | :correcting { tab.type(css("textarea"), "Not so.") }
    (box, before) = (first_box(tab, decision.button), tab.screen())
    tap_at(tab, middle_of(box))
    after_one = tab.screen()
    expect after_one != before

    wait(1.9s)
    for x in [box.x + 2.0, middle_of(box).x, box.x + box.width - 2.0] {
      for y in [box.y + 2.0, box.y + box.height - 2.0] {
        tap_at(tab, Point { x, y })
        expect tab.screen() == after_one
      }
    }
  })
}

test "a second tap doesn't answer the question that the first one asked" with scenarios, test_tabs {
  play(() => {
    family = with_idas_answer()
    tab = family.ida.open_tab("/answers")
    tab.resize(390, 800)
    button = tab.bounding_box("Delete")
    point = Point { ..middle_of(button), y: button.y + 5.0 }
    tap_twice(tab, point)
    expect family.ida.send(Server.answers.mine()).size == 1

    // That's where "Delete it" is.
    wait(3s)
    tap_at(tab, point)
    expect family.ida.send(Server.answers.mine()).is_empty()
  })
}

test "a refusal isn't got past by a second press, even of a key" with scenarios, test_tabs {
  by_key = each(false, true)
  play(() => {
    family = with_idas_answer()
    tab = family.ida.open_tab("/answers")
    reword(family.maya, "By day.")
    wait(5s)
    for pause in [1.5s, 1s, 0s] {
      expect read_book(family.sam).is_empty()
      if by_key {
        tab.press_in("Approve and share", "enter")
      } else {
        tab.click("Approve and share")
      }

      wait(pause)
    }

    expect read_book(family.sam) == ["The leaving? Ida to Maya: By day."]
  })
}

test "the two seconds begin once a slow screen has come" with scenarios, test_tabs {
  play(() => {
    tab = screen_for(:asking_to_join)
    point = point_in(tab, "Ask to join")
    tab.set_network(:late_reply(1.5s), only: "POST /_calls/overview/today")
    tap_at(tab, point)
    expect becomes_true(5s, () => tab.is_visible("Take back my request"))
    wait(1.5s)
    box = tab.bounding_box("Take back my request")
    tap_at(tab, Point { ..point, y: box.y + box.height - 2.0 })
    expect tab.is_visible("Take back my request")
  })
}

test "the rest of the screen takes presses meanwhile" with scenarios, test_tabs {
  play(() => {
    tab = with_idas_answer().ida.open_tab("/answers")
    tab.click("Approve and share")
    tab.click("Book")
    expect tab.texts(css(".words")) == ["By night."] and tab.address() == "/book"
  })
}
