import calls { Edit, Seen }
import time
import server/access_test { Customer }
import server/scenarios { TestClient, anonymous }
import server/two_worlds
import ./account { joined, signed_in }
import ./answers { Wording, approve_first, first_answer, reword, seen_answer }
import ./family { founder, id_of, let_in, seat_of }
import ./lewins { asked }
import ./lives { lived, was_born }
import ./main { play }
import ./people { invited }
import ./questions { Asking }
import ./visits { Timing, plan_visit, seen_plan }
import ./place_names

// This fails if one family can see or change what's another's, or use what's only for staff. It
// finds each export by itself, and whatever is meant to be shared is listed here.
test "each route keeps families apart" with scenarios {
  set_time_limit(5m)
  access_test.run(play, set_up_family, [
    :shared("/_calls/account/join"),
    :shared("/_calls/reset/*"),
    // A family's link works for whoever has it.
    :shared("/_calls/family/name_behind_link"),
    :shared("/_calls/family/ask_to_join"),
  ])
}

// The test above lets a `:shared` route send anything. This one plays a scene twice, changing only
// a secret, and fails if any route then sends an outsider something different. Copy it for each
// thing that your app hides, such as a private title or a bid.
test "only staff can tell what a member's email address is" with scenarios {
  set_time_limit(5m)
  two_worlds.run(play, worlds => {
    (admin, (bo, _)) = (signed_in("admin"), invited("bo"))
    _ = worlds.secretly_either(
      owner: admin,
      outsiders: [bo, anonymous()],
      () => admin.post_call(Server.people.invite("Ann", "ann@example.com", :member)),
      () => admin.post_call(Server.people.invite("Ann", "amy@example.com", :member)),
    )
  })
}

// A family in which Maya is visiting Rosa. Sam is its organizer, and a volunteer too.
data Small { sam: TestClient, maya: TestClient, rosa: TestClient, question_id: Text }

fn small_family() -> Small {
  sam = founder("Sam")
  (maya, rosa) = (let_in(sam, "Maya"), let_in(sam, "Rosa"))
  for volunteer in [copy sam, copy maya] { volunteer.send(Server.lives.set_volunteering(true)) }
  was_born(rosa, 1936)
  lived(rosa, "Leeds", 1936)
  plan_visit(maya, rosa)
  Small { question_id: asked(sam, "Who was the lodger?", "Leeds", 1950, 1953), sam, maya, rosa }
}

test "nobody else can tell that an unapproved answer exists" with scenarios {
  set_time_limit(5m)
  two_worlds.run(play, worlds => {
    Small { sam, maya, rosa, question_id } = small_family()
    (teller_id, interviewer_id) = (id_of(rosa), id_of(maya))
    _ = worlds.secretly(
      owner: rosa,
      outsiders: [copy sam, signed_in("admin"), anonymous()],
      () => maya.post_call(Server.answers.write(teller_id, question_id, "A deserter.")),
    )

    // The organizer guesses the answer exactly, and tries all that could trip over it.
    asking = sam.send(Server.questions.one(question_id)).asking
    id = AnswerId { question_id, teller_id, interviewer_id }
    guess = Seen.of(Wording { id, asking, words: "A deserter." })
    _ = sam.post_call(Server.answers.approve(guess))
    _ = sam.post_call(Server.answers.request_change(guess, "Who?"))
    _ = sam.post_call(Server.answers.make_private(id))
    _ = sam.post_call(Server.answers.revise(id, Edit.of("A deserter.", "A spy.")))
    _ = sam.post_call(Server.answers.discard(guess))
    _ = sam.send(Server.questions.change(question_id, Edit.of(asking, Asking {
      ..asking,
      text: "Who?",
    })))

    sam.send(Server.visits.end(seen_plan(rosa)))
    plan_visit(sam, rosa)
    sam.send(Server.answers.write(teller_id, question_id, "A teacher."))

    // If Sam's answer stayed, it would hide a leak that only says whether there's any.
    sam.send(Server.answers.discard(seen_answer(sam)))
  })
}

test "nobody else can tell what an approved answer was changed to" with scenarios {
  set_time_limit(5m)
  two_worlds.run(play, worlds => {
    Small { sam, maya, rosa, question_id } = small_family()
    maya.send(Server.answers.write(id_of(rosa), question_id, "A teacher."))
    approve_first(rosa)
    id = first_answer(rosa).wording.id
    _ = worlds.secretly_either(
      owner: rosa,
      outsiders: [sam],
      () => maya.post_call(Server.answers.revise(id, Edit.of("A teacher.", "A deserter."))),
      () => maya.post_call(Server.answers.revise(id, Edit.of("A teacher.", "A spy."))),
    )
  })
}

// List what a lower role may use after `except`, so that a route that's added later is refused too.
const only_for_admins = """
  /_calls/people/* except /_calls/people/list /_calls/people/invite /_calls/people/withdraw
  /_calls/people/set_disabled
  """

// This is called for each of two families, on one server. If the test can't make an export work, it
// prints a line to add here, and a release waits for that.
fn set_up_family(name: Str) -> Customer {
  (signed_out, admin) = (joined("old-{name}"), signed_in("admin"))
  expect signed_out.post("/_calls/sign_out", "").status() == 204
  (clerk, _) = invited("clerk-{name}", :staff)

  organizer = founder(name, "The {name}s")
  (teller, removed) = (let_in(organizer, "aunt-{name}"), let_in(organizer, "gone-{name}"))
  let_in(organizer, "left-{name}").send(Server.family.leave())
  for person in [copy organizer, copy teller] {
    was_born(person, 1940, "Child of {name}")
    lived(person, "Port {name}", 1940, 1990)
  }

  lived(teller, "Old {name}", 1990)
  organizer.send(Server.place_names.link("Old {name}", "Port {name}"))
  interview(organizer, teller, name)
  removal = organizer.new_call(Server.family.set_standing(seat_of(removed), :left))
  Customer {
    people: [organizer, teller],
    staff: [admin, copy clerk],
    staff_only: ["/_calls/people/*"],
    refused: [(signed_out, "/_calls/account/my_name"), (clerk, only_for_admins)],
    leavers: [(removed, removal)],
  }
}

// Leaves one answer approved and one private, by way of each call about visits and answers.
fn interview(interviewer: TestClient, teller: TestClient, name: Str) {
  interviewer.send(Server.lives.set_volunteering(true))
  plan_visit(interviewer, teller)
  timing = Edit.of(Timing { date: none }, Timing { date: time.Date.parse("2027-06-01") })
  _ = interviewer.send(Server.visits.move(id_of(teller), timing))
  _ = asked(interviewer, "Why {name}?", "Port {name}", 1950, 1951, "About {name}")
  for number in 1..=3 {
    question_id = asked(interviewer, "Who was {name} {number}?", "Port {name}", 1950, 1951)
    interviewer.send(Server.answers.write(id_of(teller), question_id, "Said {name} {number}"))
  }

  teller.send(Server.answers.discard(seen_answer(teller)))
  teller.send(Server.answers.request_change(seen_answer(teller), "Change {name}"))
  reword(interviewer, "Then said {name}")
  approve_first(teller)
  teller.send(Server.answers.make_private(first_answer(teller).wording.id))
}
