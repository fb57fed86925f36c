import server/access_test { Customer }
import server/scenarios { anonymous }
import server/two_worlds
import ./account { joined, signed_in }
import ./family { founder, let_in, seat_of }
import ./lewins { asked }
import ./lives { lived, was_born }
import ./main { play }
import ./people { invited }
import ./visits { plan_visit }

// This fails if one family can see or change what's another's, or use what's only for staff. It
// finds each export by itself, and whatever is meant to be shared is listed here.
test "each route keeps families apart" with scenarios {
  set_time_limit(5m)
  access_test.run(play, set_up_family, [
    :shared("/_calls/account/join"),
    :shared("/_calls/reset/*"),
    // A family's link works for whoever has it.
    :shared("/_calls/family/name_behind_link"),
    :shared("/_calls/family/ask_to_join"),
  ])
}

// The test above lets a `:shared` route send anything. This one plays a scene twice, changing only
// a secret, and fails if any route then sends an outsider something different. Copy it for each
// thing that your app hides, such as a private title or a bid.
test "only staff can tell what a member's email address is" with scenarios {
  set_time_limit(5m)
  two_worlds.run(play, worlds => {
    (admin, (bo, _)) = (signed_in("admin"), invited("bo"))
    _ = worlds.secretly_either(
      owner: admin,
      outsiders: [bo, anonymous()],
      () => admin.post_call(Server.people.invite("Ann", "ann@example.com", :member)),
      () => admin.post_call(Server.people.invite("Ann", "amy@example.com", :member)),
    )
  })
}

// List what a lower role may use after `except`, so that a route that's added later is refused too.
const only_for_admins = """
  /_calls/people/* except /_calls/people/list /_calls/people/invite /_calls/people/withdraw
  /_calls/people/set_disabled
  """

// This is called for each of two families, on one server. If the test can't make an export work, it
// prints a line to add here, and a release waits for that.
fn set_up_family(name: Str) -> Customer {
  organizer = founder(name, "The {name}s")
  (teller, removed) = (let_in(organizer, "aunt-{name}"), let_in(organizer, "gone-{name}"))
  let_in(organizer, "left-{name}").send(Server.family.leave())
  for person in [copy organizer, copy teller] {
    was_born(person, 1940, "Child of {name}")
    lived(person, "Port {name}", 1940)
  }

  _ = asked(organizer, "Who was {name}?", "Port {name}", 1950, 1951)
  organizer.send(Server.lives.set_volunteering(true))
  plan_visit(organizer, teller, "2027-06-01")

  (signed_out, admin) = (joined("old-{name}"), signed_in("admin"))
  expect signed_out.post("/_calls/sign_out", "").status() == 204
  (clerk, _) = invited("clerk-{name}", :staff)
  removal = organizer.new_call(Server.family.set_standing(seat_of(removed), :left))
  Customer {
    people: [organizer, teller],
    staff: [admin, copy clerk],
    staff_only: ["/_calls/people/*"],
    refused: [(signed_out, "/_calls/account/my_name"), (clerk, only_for_admins)],
    leavers: [(removed, removal)],
  }
}
