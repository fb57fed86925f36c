import calls { Edit, Seen }
import time
import server/access_test { Customer }
import server/scenarios { TestClient }
import ./account { joined, signed_in }
import ./answers { approve_first, first_answer, reword, seen_answer }
import ./cards { joined_by_card, make_card, seen_card }
import ./entries { Named, Particulars, pencil_in }
import ./family {
  Seat, asking, asks_to_join, change_standing, founder, id_of, leaves, let_in, seat_of,
}
import ./lives { Cue, OwnHome, Stay, lived, was_born }
import ./main { play }
import ./people { invited }
import ./state { Standing }
import ./visits { Timing, plan_visit }
import ./left_behind
import ./notes { pass_first_on }
import ./place_names
import ./questions { asked, saved_asking }

// This fails if one family can see or change what's another's, or use what's only for staff. It
// finds each export by itself, and whatever is meant to be shared is listed here.
test "each route keeps families apart" with scenarios {
  set_time_limit(5m)
  access_test.run(play, set_up_family, [
    :shared("/_calls/account/join"),
    :shared("/_calls/reset/*"),
    // A family's link works for whoever has it.
    :shared("/_calls/family/name_behind_link"),
    :shared("/_calls/family/ask_to_join"),
    // So does a card.
    :shared("/_calls/cards/face"),
    :shared("/_calls/cards/join"),
    :shared("/_calls/cards/use"),
  ])
}

// List what a lower role may use after `except`, so that a route that's added later is refused too.
const only_for_admins = """
  /_calls/people/* except /_calls/people/list /_calls/people/invite /_calls/people/withdraw
  /_calls/people/set_disabled
  """

// This is called for each of two families, on one server. If the test can't make an export work, it
// prints a line to add here, and a release waits for that.
fn set_up_family(name: Str) -> Customer {
  (signed_out, admin) = (joined("old-{name}"), signed_in("admin"))
  expect signed_out.post("/_calls/sign_out", "").status() == 204
  (clerk, _) = invited("clerk-{name}", :staff)

  organizer = founder(name, "The {name}s")

  // The test can't have a leaver repeat set_standing, so the scene below does that.
  removed = asking(organizer, "gone-{name}")
  organizer.send(Server.family.set_standing(seat_of(asking(organizer, "out-{name}")), :left))
  change_standing(organizer, removed, :organizer)
  removal = organizer.new_call(Server.family.set_standing(seat_of(removed), :left))

  teller = let_in(organizer, "aunt-{name}")
  for person in [copy organizer, copy teller] {
    was_born(person, 1940, "Child of {name}")
    lived(person, "Port {name}", 1940, 1990)
  }

  lived(teller, "Old {name}", 1990)
  organizer.send(Server.place_names.link("Old {name}", "Port {name}"))
  interview(organizer, teller, name)

  pencil_in_and_hand_over(organizer, name)
  former_teller = leave_stories_behind(organizer, name)
  asking(organizer, "shy-{name}").send(Server.family.take_back_request())
  Customer {
    people: [organizer, teller, former_teller],
    staff: [admin, copy clerk],
    staff_only: ["/_calls/people/*"],
    refused: [(signed_out, "/_calls/account/my_name"), (clerk, only_for_admins)],
    leavers: [(removed, removal)],
  }
}

test "an organizer who is removed can't let anyone in, or remove anyone" with scenarios {
  play(() => {
    sam = founder("Sam")
    (maya, rosa, will) = (let_in(sam, "Maya"), let_in(sam, "Rosa"), asking(sam, "Will"))
    for standing in [Standing.organizer, :left] { change_standing(sam, maya, standing) }

    var seats = [seat_of(sam), seat_of(rosa), seat_of(will), seat_of(maya)]
    lewins = sam.send(Server.family.roster())
    expect_refused(maya, seats, :forbidden)

    asks_to_join(maya, sam)
    seats[3] = seat_of(maya)
    expect_refused(maya, seats, :forbidden)

    // Being an organizer somewhere else is no help.
    maya.send(Server.family.take_back_request())
    maya.send(Server.family.start("The Parks"))
    expect_refused(maya, seats[..3], :not_found)
    expect sam.send(Server.family.roster()) == lewins
  })
}

fn expect_refused(caller: TestClient, seats: [Seen<Seat>], kind: calls.CallErrorKind) {
  for seat in seats {
    for standing in Standing.all {
      expect caller.send(Server.family.set_standing(seat, standing)) fails e and e.kind == kind
    }
  }
}

// Leaves one answer approved and one private, by way of each call about visits and answers.
fn interview(interviewer: TestClient, teller: TestClient, name: Str) {
  interviewer.send(Server.lives.set_volunteering(true))
  plan_visit(interviewer, teller)
  timing = Edit.of(Timing { date: none }, Timing { date: time.Date.parse("2027-06-01") })
  _ = interviewer.send(Server.visits.move(id_of(teller), timing))
  forgotten_id = asked(interviewer, "Why {name}?", "Port {name}", 1950, 1951, "About {name}")
  cue = Cue { question_id: forgotten_id, asking: saved_asking(teller, forgotten_id) }

  for is_forgotten in [false, true] {
    teller.send(Server.lives.set_forgotten(Seen.of(cue), is_forgotten))
  }

  for number in 1..=3 {
    question_id = asked(interviewer, "Who was {name} {number}?", "Port {name}", 1950, 1951)
    interviewer.send(Server.answers.write(id_of(teller), question_id, "Said {name} {number}"))
  }

  teller.send(Server.answers.discard(seen_answer(teller)))
  teller.send(Server.answers.request_change(seen_answer(teller), "Change {name}"))
  reword(interviewer, "Then said {name}")
  approve_first(teller)
  approve_first(teller)
  reword(interviewer, "Last said {name}")
  teller.send(Server.answers.keep_old_words(seen_answer(teller)))
  teller.send(Server.answers.make_private(first_answer(teller).wording.id))
}

// Returns someone who has left the family with two stories in its book, and taken out a third.
fn leave_stories_behind(interviewer: TestClient, name: Str) -> TestClient {
  teller = let_in(interviewer, "left-{name}")
  was_born(teller, 1940)
  lived(teller, "Port {name}", 1940, 1990)
  plan_visit(interviewer, teller)
  for number in 1..=3 {
    question_id = asked(interviewer, "Where was {name} {number}?", "Port {name}", 1960, 1961)
    interviewer.send(Server.answers.write(id_of(teller), question_id, "Left {name} {number}"))
    approve_first(teller)
  }

  leaves(teller)
  teller.send(Server.left_behind.take_out(teller.send(Server.left_behind.stories())[0].id))
  teller
}

// Leaves an entry that has a card, and a note that's ready, by way of each call about those.
fn pencil_in_and_hand_over(organizer: TestClient, name: Str) {
  stay = Stay { place: "Port {name}", moved_in: 1930, moved_out: 1939 }
  question_ids = List.filled_by(
    2,
    number => asked(organizer, "When was {name} {number}?", stay.place, 1938, 1938),
  )
  ids = List.filled_by(4, _ => pencil_in(organizer, "Old {name}", 1930))
  for id in ids[..2] {
    organizer.send(Server.lives.add_home(stay, id))
    organizer.send(Server.visits.plan(id, none))
    for question_id in question_ids {
      organizer.send(Server.answers.write(id, question_id, "Noted {name}"))
    }
  }

  kept = organizer.send(Server.entries.one(ids[0]))
  corrected = Particulars { ..kept.particulars, relation: "Elder of {name}" }
  _ = organizer.send(Server.entries.correct(kept.id, Edit.of(kept.particulars, corrected)))
  home = OwnHome { ..kept.homes[0], stay: Stay { ..stay, moved_out: 1940 } }
  _ = organizer.send(Server.lives.change_home(home.id, Edit.of(stay, home.stay), kept.id))
  organizer.send(Server.lives.add_home(stay, kept.id))
  organizer.send(Server.lives.remove_home(Seen.of(home), kept.id))
  cue = Cue { question_id: question_ids[0], asking: saved_asking(organizer, question_ids[0]) }

  organizer.send(Server.lives.set_forgotten(Seen.of(cue), true, kept.id))

  _ = make_card(organizer, kept.id)
  organizer.send(Server.cards.cancel(seen_card(organizer, kept.id)))
  _ = organizer.send(Server.cards.face(make_card(organizer, kept.id)))
  _ = joined_by_card(make_card(organizer, ids[1]), "card-{name}")
  pass_first_on(organizer)
  joined("holder-{name}").send(Server.cards.use(make_card(organizer, ids[2])))
  organizer.send(Server.entries.remove(Seen.of(Named { id: ids[3], name: "Old {name}" })))
}
