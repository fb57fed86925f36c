// A press that's delayed mustn't decide anything newer than what its screen showed.
import calls { Seen }
import test_tabs { wait }
import server/scenarios { TestClient, kill, start }
import ./family {
  Departure, Seat, Standing, admit, asking, asks_to_join, change_standing, family_id_of, founder,
  id_of, leaves,
}
import ./krakow { Krakow, krakow }
import ./main { play }
import ./visits { plan_visit, seen_plan }

test "a late Let in or Turn away doesn't decide a newer request" with scenarios, test_tabs {
  button = each("Let Max in", "Turn Max away")
  restarts = each(false, true)
  play(() => {
    Krakow { sam, ida, .. } = krakow()
    change_standing(sam, ida, :organizer)
    (max, tab) = (asking(sam, "Max"), sam.open_tab("/family"))
    tab.set_network(:offline)
    tab.click(button)

    change_standing(ida, max, :left)
    if restarts {
      kill()
      start([])
    }

    asks_to_join(max, sam)
    tab.set_network(:ok)
    wait(20s)
    expect max.send(Server.family.me()).standing == :waiting
    expect tab.screen().contains("changed since you saw it")

    tab.click("Let Max in")
    expect max.send(Server.family.me()).standing == :member
  })
}

test "a late End the visit doesn't end one that was planned again" with scenarios, test_tabs {
  day = each("", "2027-03-14")
  play(() => {
    Krakow { maya, ida, .. } = krakow()
    plan_visit(maya, ida, day)
    tab = maya.open_tab("/visits/{id_of(ida)}")
    tab.click("End the visit")
    tab.set_network(:late_request(10s))
    tab.click("End it")

    maya.send(Server.visits.end(seen_plan(ida)))
    plan_visit(maya, ida, day)
    wait(20s)
    expect maya.send(Server.visits.sheet(id_of(ida))).visit is not none
    expect tab.screen().contains("changed since you saw it")

    tab.click("End the visit")
    tab.click("End it")
    expect maya.send(Server.visits.sheet(id_of(ida))).visit is none
  })
}

// ## Every earlier screen

// What can become of Max.
table Turn       | leads_to: Standing {
  asks           | :waiting
  takes_back     | :left
  made_member    | :member
  made_organizer | :organizer
  is_removed     | :left
  goes           | :left
}

fn turns_from(standing: Standing) -> List<Turn> {
  match standing {
    :waiting => [:takes_back, :made_member, :is_removed]
    :member => [:made_organizer, :is_removed, :goes]
    :organizer => [:made_member, :is_removed, :goes]
    else => [:asks]
  }
}

// What Sam's screen and Max's showed of Max.
data Screens { seat: Seen<Seat>?, own_seat: Seen<Seat?>, departure: Seen<Departure>? }

fn seats_shown(sam: TestClient, max: TestClient) -> Screens {
  (roster, me) = (sam.send(Server.family.roster()), max.send(Server.family.me()))
  seats = roster.newcomers.map(it => copy it.seat) + roster.people.map(it => copy it.seat)
  Screens {
    seat: seats.first_where(seat => seat.id == me.id).map(seat => Seen.of(copy seat)),
    own_seat: Seen.of(me.seat),
    departure: if me.standing.is_in() {
      Seen.of(max.send(Server.family.roster()).departure)
    } else {
      none
    },
  }
}

// Returns whether it was accepted.
fn try_turn(sam: TestClient, max: TestClient, screens: Screens, turn: Turn) -> Bool {
  reply = match turn {
    :asks => max.post_call(Server.family.ask_to_join(family_id_of(sam)))
    :takes_back => max.post_call(Server.family.take_back_request(screens.own_seat))
    :goes => max.post_call(Server.family.leave(screens.departure else return false))
    else => sam.post_call(Server.family.set_standing(screens.seat else return false, turn.leads_to))
  }

  reply.status() == 200
}

test "once someone's standing has changed, no earlier screen can change it, even if it changes back"
    with scenarios {
  set_time_limit(3m)
  var turns = List<Turn>()
  for _ in 0..4 {
    possible = turns_from(turns.last()?.leads_to else :waiting)
    turns.push(possible[each(0..possible.size)])
  }

  play(() => {
    sam = founder("Sam")
    max = asking(sam, "Max")
    var earlier = List<(Standing, Screens)>()
    for turn in turns {
      screens = seats_shown(sam, max)
      earlier.push((max.send(Server.family.me()).standing, screens))
      expect try_turn(sam, max, screens, turn)
      for (shown, stale) in earlier {
        for late in turns_from(shown).filter(it => it != :asks) {
          expect not try_turn(sam, max, stale, late)
        }
      }

      expect max.send(Server.family.me()).standing == turn.leads_to
    }
  })
}

// Each way in which a visit can end, and an equal one be planned.
type Ending = ended | interviewer_leaves | teller_leaves | ended_after_takeover

fn leave_and_return(sam: TestClient, person: TestClient) {
  leaves(person)
  admit(sam, person)
}

test "however a visit ended, nobody's old screen can end the next" with scenarios {
  ending = each(Ending.ended, :interviewer_leaves, :teller_leaves, :ended_after_takeover)
  play(() => {
    family = krakow()
    Krakow { sam, maya, ida, entry_id, .. } = family
    first_id = if ending == :ended_after_takeover { entry_id } else { id_of(ida) }
    maya.send(Server.visits.plan(first_id, none))
    stale =
      Seen.of((maya.send(Server.visits.sheet(first_id)).visit else panic("it's planned")).plan)
    teller = if ending == :ended_after_takeover { family.rosa_joins() } else { ida }
    match ending {
      :ended | :ended_after_takeover => sam.send(Server.visits.end(seen_plan(teller)))
      :interviewer_leaves => leave_and_return(sam, maya)
      :teller_leaves => leave_and_return(sam, teller)
    }

    kill()
    start([])
    plan_visit(maya, teller)
    for ender in [maya, sam, copy teller] {
      expect ender.send(Server.visits.end(stale)) fails e and e.kind is :invalid
    }

    teller.send(Server.visits.end(seen_plan(teller)))
  })
}
