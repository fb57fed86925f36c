// A press that's delayed mustn't decide anything newer than what its screen showed.
import calls { Seen }
import tasks
import test_tabs { css, wait }
import server/scenarios { TestClient, kill, start }
import ./answers { after_the_interview, approve_first, first_answer, reword, seen_answer }
import ./book { read_book }
import ./cellar { cellar }
import ./entries { Particulars, correct_rosa }
import ./family {
  Departure, Seat, Standing, admit, asking, asks_to_join, change_standing, family_id_of, founder,
  id_of, leaves, let_in, seat_of,
}
import ./krakow { Krakow, krakow }
import ./lewins { lewins }
import ./main { play }
import ./questions { Asking, change_question, saved_asking }
import ./visits { plan_visit, seen_plan }

// ## Someone's standing

test "turning someone away doesn't remove them if they've just been let in" with scenarios {
  play(() => {
    sam = founder("Sam")
    will = asking(sam, "Will")
    while_waiting = seat_of(will)
    sam.send(Server.family.set_standing(while_waiting, :member))
    expect sam.send(Server.family.set_standing(while_waiting, :left)) fails e
      and e.message.contains("changed since you saw it")
    expect change_standing(sam, will, :waiting) fails e and e.kind is :invalid
  })
}

test "a late Let in or Turn away doesn't decide a newer request" with scenarios, test_tabs {
  button = each("Let Max in", "Turn Max away")
  restarts = each(false, true)
  play(() => {
    Krakow { sam, ida, .. } = krakow()
    change_standing(sam, ida, :organizer)
    (max, tab) = (asking(sam, "Max"), sam.open_tab("/family"))
    tab.set_network(:offline)
    tab.click(button)

    change_standing(ida, max, :left)
    if restarts {
      kill()
      start([])
    }

    asks_to_join(max, sam)
    tab.set_network(:ok)
    wait(20s)
    expect max.send(Server.family.me()).standing == :waiting
    expect tab.screen().contains("changed since you saw it")

    tab.click("Let Max in")
    expect max.send(Server.family.me()).standing == :member
  })
}

test "someone who has just become the last isn't let go without a warning"
    with scenarios, test_tabs {
  play(() => {
    sam = founder("Sam")
    maya = let_in(sam, "Maya")
    change_standing(sam, maya, :organizer)
    tab = sam.open_tab("/family")
    tab.click("Leave")
    expect tab.has_text(css("dialog"), "stay in the book")
    leaves(maya)
    wait(5s)
    tab.click("Leave the family")
    expect sam.send(Server.family.me()).standing == :organizer

    tab.click("Leave")
    expect tab.has_text(css("dialog"), "You're the only one here")
    tab.click("Leave the family")
    expect tab.is_visible("Start our family")
  })
}

// Where Will stands. Each of these follows from the one before.
type Situation = waiting | with_sam | alone | in_another_family

fn move_on(sam: TestClient, will: TestClient, to: Situation) {
  match to {
    :waiting => {}
    :with_sam => change_standing(sam, will, :organizer)
    :alone => leaves(sam)
    :in_another_family => {
      leaves(will)
      will.send(Server.family.start("The Lewins"))
    }
  }
}

test "a press that arrives late only leaves what its screen showed" with scenarios, test_tabs {
  shown = each(0..Situation.all.size)
  arrived = each(shown..Situation.all.size)
  play(() => {
    sam = founder("Sam")
    will = asking(sam, "Will")
    for step in 0..=shown { move_on(sam, will, Situation.all[step]) }
    is_waiting = Situation.all[shown] == :waiting
    tab = will.open_tab(if is_waiting { "/" } else { "/family" })
    if not is_waiting { tab.click("Leave") }
    tab.set_network(:late_request(10s))
    tab.click(if is_waiting { "Take back my request" } else { "Leave the family" })

    for step in shown + 1..=arrived { move_on(sam, will, Situation.all[step]) }
    wait(20s)
    expect (will.send(Server.family.me()).family_name is none) == (arrived == shown)
  })
}

// What can become of Max.
table Turn       | leads_to: Standing {
  asks           | :waiting
  takes_back     | :left
  made_member    | :member
  made_organizer | :organizer
  is_removed     | :left
  goes           | :left
}

fn turns_from(standing: Standing) -> List<Turn> {
  match standing {
    :waiting => [:takes_back, :made_member, :is_removed]
    :member => [:made_organizer, :is_removed, :goes]
    :organizer => [:made_member, :is_removed, :goes]
    else => [:asks]
  }
}

// What Sam's screen and Max's showed of Max.
data Screens { seat: Seen<Seat>?, own_seat: Seen<Seat?>, departure: Seen<Departure>? }

fn seats_shown(sam: TestClient, max: TestClient) -> Screens {
  (roster, me) = (sam.send(Server.family.roster()), max.send(Server.family.me()))
  seats = roster.newcomers.map(it => copy it.seat) + roster.people.map(it => copy it.seat)
  Screens {
    seat: seats.first_where(seat => seat.id == me.id).map(seat => Seen.of(copy seat)),
    own_seat: Seen.of(me.seat),
    departure: if me.standing.is_in() {
      Seen.of(max.send(Server.family.roster()).departure)
    } else {
      none
    },
  }
}

// Returns whether it was accepted.
fn try_turn(sam: TestClient, max: TestClient, screens: Screens, turn: Turn) -> Bool {
  reply = match turn {
    :asks => max.post_call(Server.family.ask_to_join(family_id_of(sam)))
    :takes_back => max.post_call(Server.family.take_back_request(screens.own_seat))
    :goes => max.post_call(Server.family.leave(screens.departure else return false))
    else => sam.post_call(Server.family.set_standing(screens.seat else return false, turn.leads_to))
  }

  reply.status() == 200
}

test "once someone's standing has changed, no earlier screen can change it, even if it changes back"
    with scenarios {
  set_time_limit(3m)
  var turns = List<Turn>()
  for _ in 0..4 {
    possible = turns_from(turns.last()?.leads_to else :waiting)
    turns.push(possible[each(0..possible.size)])
  }

  play(() => {
    sam = founder("Sam")
    max = asking(sam, "Max")
    var earlier = List<(Standing, Screens)>()
    for turn in turns {
      screens = seats_shown(sam, max)
      earlier.push((max.send(Server.family.me()).standing, screens))
      expect try_turn(sam, max, screens, turn)
      for (shown, stale) in earlier {
        for late in turns_from(shown).filter(it => it != :asks) {
          expect not try_turn(sam, max, stale, late)
        }
      }

      expect max.send(Server.family.me()).standing == turn.leads_to
    }
  })
}

test "an entry isn't removed if its name was corrected meanwhile" with scenarios, test_tabs {
  play(() => {
    family = krakow()
    Krakow { sam, maya, entry_id, .. } = family
    family.take_note()
    tab = sam.open_tab("/pencilled/{entry_id}")
    tab.click("Remove from the family")
    correct_rosa(maya, entry_id, Particulars { name: "Róża", birth_year: 1936 })
    wait(each(0s, 5s))
    tab.click("Remove")
    expect tab.screen().contains("has changed since")
    expect sam.send(Server.entries.one(entry_id)).particulars.name == "Róża"
    expect maya.open_tab("/answers").is_visible("Róża told you")
  })
}

// ## A visit

test "a late End the visit doesn't end one that was planned again" with scenarios, test_tabs {
  day = each("", "2027-03-14")
  play(() => {
    Krakow { maya, ida, .. } = krakow()
    plan_visit(maya, ida, day)
    tab = maya.open_tab("/visits/{id_of(ida)}")
    tab.click("End the visit")
    tab.set_network(:late_request(10s))
    tab.click("End it")

    maya.send(Server.visits.end(seen_plan(ida)))
    plan_visit(maya, ida, day)
    wait(20s)
    expect maya.send(Server.visits.sheet(id_of(ida))).visit is not none
    expect tab.screen().contains("changed since you saw it")

    tab.click("End the visit")
    tab.click("End it")
    expect maya.send(Server.visits.sheet(id_of(ida))).visit is none
  })
}

// Each way in which a visit can end, and an equal one be planned.
type Ending = ended | interviewer_leaves | teller_leaves | ended_after_takeover

fn leave_and_return(sam: TestClient, person: TestClient) {
  leaves(person)
  admit(sam, person)
}

test "however a visit ended, nobody's old screen can end the next" with scenarios {
  ending = each(Ending.ended, :interviewer_leaves, :teller_leaves, :ended_after_takeover)
  play(() => {
    family = krakow()
    Krakow { sam, maya, ida, entry_id, .. } = family
    first_id = if ending == :ended_after_takeover { entry_id } else { id_of(ida) }
    maya.send(Server.visits.plan(first_id, none))
    stale =
      Seen.of((maya.send(Server.visits.sheet(first_id)).visit else panic("it's planned")).plan)
    teller = if ending == :ended_after_takeover { family.rosa_joins() } else { ida }
    match ending {
      :ended | :ended_after_takeover => sam.send(Server.visits.end(seen_plan(teller)))
      :interviewer_leaves => leave_and_return(sam, maya)
      :teller_leaves => leave_and_return(sam, teller)
    }

    kill()
    start([])
    plan_visit(maya, teller)
    for ender in [maya, sam, copy teller] {
      expect ender.send(Server.visits.end(stale)) fails e and e.kind is :invalid
    }

    teller.send(Server.visits.end(seen_plan(teller)))
  })
}

// ## An answer, or a question
// approval.tests also has every earlier screen try to decide.

test "a late decision is refused if the answer was deleted and written again" with scenarios {
  play(() => {
    family = cellar()
    rosa = family.rosa
    first_screen = seen_answer(rosa)
    rosa.send(Server.answers.discard(seen_answer(rosa)))
    family.write("In the celar.")

    expect rosa.send(Server.answers.approve(first_screen)) fails e and e.kind is :invalid
    expect rosa.send(Server.answers.discard(first_screen)) fails e and e.kind is :invalid
    expect rosa.send(Server.answers.request_change(first_screen, "Which?")) fails e
      and e.kind is :invalid
    expect read_book(family.sam).is_empty()

    approve_first(rosa)
    expect read_book(family.sam) == ["Where did you hide? Rosa to Sam: In the celar."]
  })
}

test "neither choice counts if the edit has changed since it was shown" with scenarios, test_tabs {
  choice = each("Approve the new words", "Keep the old words")
  play(() => {
    family = cellar()
    approve_first(family.rosa)
    reword(family.sam, "In the attic.")
    tab = family.rosa.open_tab("/answers")
    tab.set_network(:late_request(10s))
    tab.click(choice)
    reword(family.sam, "In the shed.")
    reword(family.sam, "In the attic.")
    wait(20s)
    expect first_answer(family.rosa).stage == :edit_waiting
      and read_book(family.sam) == ["Where did you hide? Rosa to Sam: In the celar."]
  })
}

test "an approval that was held up doesn't undo a later Keep it private" with scenarios, test_tabs {
  play(() => {
    family = after_the_interview()
    tablet = family.rosa.open_tab("/answers")
    tablet.set_network(:late_request(10s))
    tablet.click("Approve and share")
    family.rosa.send(Server.answers.make_private(first_answer(family.rosa).wording.id))
    wait(20s)
    expect first_answer(family.rosa).stage == :kept_private
  })
}

test "a late press doesn't pass on a note that has been written again" with scenarios {
  play(() => {
    family = krakow()
    Krakow { maya, entry_id, piano, .. } = family
    family.take_note()
    rosa = family.rosa_joins()
    seen = seen_answer(maya)
    maya.send(Server.answers.discard(seen))
    maya.send(Server.answers.write(entry_id, piano, "Sold for flour."))
    expect maya.send(Server.answers.pass_on(seen)) fails e and e.kind is :invalid

    // Of passing it on and deleting it at once, just one is done.
    latest = seen_answer(maya)
    replies = tasks.map([true, false], passes => {
      if passes {
        maya.post_call(Server.answers.pass_on(latest))
      } else {
        maya.post_call(Server.answers.discard(latest))
      }
    })

    expect replies.map(reply => reply.status()).sorted() == [200, 404]
    expect rosa.send(Server.answers.mine()).size == if replies[0].status() == 200 { 1 } else { 0 }
  })
}

test "a witness doesn't forget a question that they haven't seen" with scenarios, test_tabs {
  play(() => {
    family = lewins()
    tab = family.rosa.open_tab("/visits/{id_of(family.rosa)}")
    tab.set_network(:late_request(10s))
    tab.click(css(".prompt:first-child button", text: "I don't remember this"))

    asking = saved_asking(family.sam, family.asked.piano)
    changed = each(
      Asking { ..asking, text: "What happened to the dog?" },
      Asking { ..asking, background: "It was a black Bechstein." },
      Asking { ..asking, place: "Leeds", first_year: 1950, last_year: none },
      Asking { ..asking, last_year: 1946 },
    )
    _ = change_question(family.sam, family.asked.piano, _ => changed)
    wait(20s)
    expect family.maya.open_tab("/").is_visible("4 of 7")
  })
}
