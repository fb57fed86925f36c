// A press that's delayed mustn't decide anything newer than what its screen showed.
import calls { Seen }
import test_tabs { wait }
import server/scenarios { TestClient, kill, start }
import ./family { asking, id_of, seat_of }
import ./krakow { Krakow, krakow }
import ./main { play }
import ./visits { plan_visit, seen_plan }

test "a late Let in or Turn away doesn't decide a newer request" with scenarios, test_tabs {
  button = each("Let Max in", "Turn Max away")
  restarts = each(false, true)
  play(() => {
    Krakow { sam, ida, .. } = krakow()
    sam.send(Server.family.set_standing(seat_of(ida), :organizer))
    (max, tab) = (asking(sam, "Max"), sam.open_tab("/family"))
    tab.set_network(:offline)
    tab.click(button)

    ida.send(Server.family.set_standing(seat_of(max), :left))
    if restarts {
      kill()
      start([])
    }

    max.send(Server.family.ask_to_join(sam.send(Server.family.roster()).family_id))
    tab.set_network(:ok)
    wait(20s)
    expect max.send(Server.family.me()).standing == :waiting
    expect tab.screen().contains("changed since you saw it")

    tab.click("Let Max in")
    expect max.send(Server.family.me()).standing == :member
  })
}

test "a late End the visit doesn't end one that was planned again" with scenarios, test_tabs {
  day = each("", "2027-03-14")
  play(() => {
    Krakow { maya, ida, .. } = krakow()
    plan_visit(maya, ida, day)
    tab = maya.open_tab("/visits/{id_of(ida)}")
    tab.click("End the visit")
    tab.set_network(:late_request(10s))
    tab.click("End it")

    maya.send(Server.visits.end(seen_plan(ida)))
    plan_visit(maya, ida, day)
    wait(20s)
    expect maya.send(Server.visits.sheet(id_of(ida))).visit is not none
    expect tab.screen().contains("changed since you saw it")

    tab.click("End the visit")
    tab.click("End it")
    expect maya.send(Server.visits.sheet(id_of(ida))).visit is none
  })
}
