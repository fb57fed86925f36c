// Pressing the same spot twice. These need a layout, so they run in Chromium.
import test_tabs { BrowserTab, css, wait }
import server/scenarios
import ./answers { first_answer }
import ./family { asking, id_of }
import ./krakow { Krakow, krakow }
import ./lewins { asked }
import ./main { play }
import ./visits { plan_visit }

// A point of the window, whatever is drawn there.
data Point { x: F64, y: F64 }

// `across` is 0 at the target's left-hand end, and 1 at its right.
fn point_in(tab: BrowserTab, target: Str, across: F64 = 0.5) -> Point {
  tab.hover(target)  // which scrolls to it
  box = tab.bounding_box(target)
  Point { x: box.x + box.width * across, y: box.y + box.height / 2.0 }
}

fn tap_at(tab: BrowserTab, point: Point) {
  page = tab.bounding_box(css("html"))
  tab.finger_down(css("html"), point.x - page.x, point.y - page.y)
  tab.finger_up()
}

fn tap_twice(tab: BrowserTab, point: Point) {
  tap_at(tab, point)
  wait(600ms)
  tap_at(tab, point)
}

fn with_idas_answer() -> Krakow {
  family = krakow()
  plan_visit(family.maya, family.ida)
  family.maya.send(Server.answers.write(id_of(family.ida), family.leaving, "By night."))
  family
}

const first_approve = ".prompt:first-child .primary"

test "a second tap doesn't approve the next answer" with scenarios, test_tabs {
  set_time_limit(3m)
  pause = each(20ms, 600ms, 1.5s)
  (is_phone, is_slow) = each((false, false), (true, false), (false, true))
  play(() => {
    family = with_idas_answer()
    Krakow { sam, maya, ida, .. } = family
    school = asked(sam, "The school?", "Kraków", 1950, 1950)
    maya.send(Server.answers.write(id_of(ida), school, "Nuns."))
    tab = ida.open_tab("/answers")
    if is_phone { tab.resize(390, 800) }
    if is_slow { tab.set_network(:late_reply(1s)) }

    point = point_in(tab, css(first_approve))
    tap_at(tab, point)
    expect test_tabs.becomes_true(5s, () => tab.texts(css(".words")) == ["Nuns.", "By night."])
    wait(pause)
    tap_at(tab, point)
    wait(3s)
    expect family.book() == ["Ida to Maya: By night."]
    expect first_answer(ida).stage == :awaiting_approval

    tap_at(tab, point)
    expect family.book() == ["Ida to Maya: By night.", "Ida to Maya: Nuns."]
  })
}

test "a second tap doesn't undo an approval, or put a story back" with scenarios, test_tabs {
  play(() => {
    family = with_idas_answer()
    tab = family.ida.open_tab("/answers")
    tap_twice(tab, point_in(tab, "Approve and share", 0.95))
    expect family.book() == ["Ida to Maya: By night."]

    wait(1m)
    tap_twice(tab, point_in(tab, "Take it out of the book", 0.05))
    expect family.book().is_empty() and first_answer(family.ida).stage == :kept_private
  })
}

test "a second tap doesn't let the next person in" with scenarios, test_tabs {
  play(() => {
    sam = krakow().sam
    (max, zoe) = (asking(sam, "Max"), asking(sam, "Zoe"))
    tab = sam.open_tab("/family")
    tap_twice(tab, point_in(tab, "Let Max in"))
    expect max.send(Server.family.me()).standing == :member
    expect zoe.send(Server.family.me()).standing == :waiting
  })
}
