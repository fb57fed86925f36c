import tasks
import test_tabs { css }
import server/scenarios { TestClient }
import ./cellar { Cellar, cellar }
import ./family { admit, asks_to_join, change_standing, id_of, leaves }
import ./lewins { lewins }
import ./lives { lived }
import ./main { play }
import ./overview { suggested_names }

pub fn plan_visit(volunteer: TestClient, teller: TestClient, day: Str = "") {
  volunteer.send(Server.visits.plan(id_of(teller), time.Date.parse(day)))
}

fn visit_to(teller: TestClient) -> Planned? {
  copy teller.send(Server.visits.sheet(id_of(teller))).visit
}

pub fn seen_plan(teller: TestClient) -> Seen<Plan> {
  Seen.of((visit_to(teller) else panic("no visit is planned")).plan)
}

test "a relative's sheet has what they witnessed, in the order of their life" with scenarios {
  play(() => {
    family = lewins()
    family.sam.send(Server.questions.set_aside(family.asked.wedding, true))
    lived(family.leo, "Hull", 1990, 1991)
    sheet = family.maya.send(Server.visits.sheet(id_of(family.leo)))
    expect sheet.teller.lives_in == "Leeds"
    expect sheet.prompts.map(prompt => "{prompt.age}: {prompt.asking.text}")
      == ["6: Why did the family leave?", "25: Why did the shop close?"]
  })
}

test "only a volunteer plans a visit, and not to themselves" with scenarios {
  play(() => {
    family = lewins()
    expect plan_visit(family.leo, family.rosa) fails e and e.message.starts_with("Only volunteers")
    expect plan_visit(family.sam, family.sam) fails e
      and e.message == "You can't interview yourself."
    expect family.sam.send(Server.visits.plan("nobody", none)) fails e and e.kind is :not_found
  })
}

test "of two volunteers who plan the same visit at once, just one gets it" with scenarios {
  play(() => {
    family = lewins()
    planning = Server.visits.plan(id_of(family.rosa), none)
    replies =
      tasks.map([copy family.sam, copy family.maya], volunteer => volunteer.post_call(planning))
    expect replies.count(reply => reply.contains("is already planning to visit")) == 1
    winner = if replies[0].status() == 403 { "Maya" } else { "Sam" }
    expect visit_to(family.rosa)?.interviewer == winner
  })
}

test "a visit can't be put on a day that's past, but stays once its day has gone"
    with scenarios, test_tabs {
  play(() => {
    family = lewins()

    // It's 09:00 UTC on March 1, so it's still February 28 in Hawaii.
    expect plan_visit(family.sam, family.rosa, "2027-02-27") fails e
      and e.message == "That day has already passed."
    plan_visit(family.sam, family.rosa, "2027-02-28")
    expect visit_to(family.rosa)?.is_overdue == false
    scenarios.wait(4h)
    expect family.maya.open_tab("/").texts(css(".planned small"))
      == ["Was planned for February 28, 2027"]
  })
}

test "its interviewer moves a visit, and its teller or an organizer can end it too" with scenarios {
  play(() => {
    family = lewins()
    plan_visit(family.maya, family.rosa)
    undated = seen_plan(family.rosa)
    change = Edit.of(Timing { date: none }, Timing { date: time.Date.parse("2027-03-14") })
    moving = Server.visits.move(id_of(family.rosa), change)
    expect family.sam.send(moving) fails e and e.kind is :forbidden
    _ = family.maya.send(moving)

    expect family.rosa.send(Server.visits.end(undated)) fails e and e.kind is :invalid
    expect family.leo.send(Server.visits.end(seen_plan(family.rosa))) fails e
      and e.kind is :forbidden
    for ender in [copy family.maya, copy family.rosa, copy family.sam] {
      ender.send(Server.visits.end(seen_plan(family.rosa)))
      plan_visit(family.maya, family.rosa)
    }
  })
}

test "someone's visits are called off when they leave or are removed" with scenarios {
  play(() => {
    family = lewins()
    plan_visit(family.maya, family.rosa)
    plan_visit(family.sam, family.leo)
    plan_visit(family.sam, family.ida)
    leaves(family.maya)
    expect visit_to(family.rosa) is none

    change_standing(family.sam, family.leo, :left)
    admit(family.sam, family.leo)
    expect visit_to(family.leo) is none and visit_to(family.ida) is not none
  })
}

// ## No visits

test "an organizer can't undo a relative's own no visits, and sees why" with scenarios, test_tabs {
  play(() => {
    Cellar { sam, rosa, ida, .. } = cellar()
    rosas_tab = rosa.open_tab("/life")
    rosas_tab.click("I'm happy to be interviewed")
    sam.send(Server.visits.set_takes_visits(id_of(rosa), false))
    reason = "Rosa chose to have no visits, so only they can undo that."
    expect sam.send(Server.visits.set_takes_visits(id_of(rosa), true)) fails e
      and e.message == reason
    expect suggested_names(ida.open_tab("/")).is_empty()
    expect not ida.open_tab("/family").is_visible(reason)

    tab = sam.open_tab("/family")
    for choice in ["Can't have visits", "Can have visits again"] {
      tab.click("Manage Ida")
      tab.click(choice)
    }

    expect tab.is_visible(reason) and tab.count(css(".badge", text: "No visits")) == 1
    tab.click("Manage Rosa")
    expect tab.is_disabled("Can have visits again")

    rosas_tab.click("I'm happy to be interviewed")
    expect suggested_names(ida.open_tab("/")) == ["Rosa"]
  })
}

// Rosa and Sam each turn her visits on or off, and Sam may remove her and bring her back as an
// organizer.
type Switch = by_rosa(Bool) | by_sam(Bool) | out_and_in

const switches: List<Switch> = [
  :by_rosa(true), :by_rosa(false), :by_sam(true), :by_sam(false), :out_and_in,
]

test "her no visits lasts until she undoes it, whatever organizers do" with scenarios {
  set_time_limit(2m)
  steps = [each(0..switches.size), each(0..switches.size), each(0..switches.size)]
  play(() => {
    Cellar { sam, rosa, ida, .. } = cellar()
    change_standing(sam, ida, :organizer)
    var has_said_no = false, takes_visits = true
    for step in steps {
      match switches[step] {
        :by_rosa(is_on) => {
          rosa.send(Server.visits.set_takes_visits(id_of(rosa), is_on))
          has_said_no = not is_on
          takes_visits = is_on
        }
        :by_sam(is_on) => {
          reply = sam.post_call(Server.visits.set_takes_visits(id_of(rosa), is_on))
          expect reply.status() == if is_on and has_said_no { 403 } else { 200 }
          takes_visits = is_on and not has_said_no
        }
        :out_and_in => {
          change_standing(sam, rosa, :left)
          asks_to_join(rosa, sam)
          change_standing(sam, rosa, :organizer)
        }
      }

      expect rosa.send(Server.lives.mine()).takes_visits == takes_visits
    }

    // Ida is another organizer.
    _ = ida.post_call(Server.visits.set_takes_visits(id_of(rosa), true))
    expect rosa.send(Server.lives.mine()).takes_visits == not has_said_no
  })
}
