// Each of these plays a scene twice, changing only a secret, and fails if any route then sends an
// outsider something different. Copy one for each thing that the app hides.
import server/scenarios { TestClient, anonymous, checkpoint }
import server/two_worlds
import ./account { joined, mailed_code, signed_in }
import ./answers { approve_first, seen_answer }
import ./cards { make_card }
import ./cellar { Cellar, before_the_answer }
import ./family { change_standing, founder, id_of, leaves }
import ./krakow { Krakow, krakow }
import ./lives { Stay, lived, was_born }
import ./main { play }
import ./people { invited }
import ./questions { asked, reword_question, saved_asking }
import ./reset
import ./visits { plan_visit, seen_plan }
import ./entries

test "only staff can tell what a member's email address is" with scenarios {
  set_time_limit(5m)
  two_worlds.run(play, worlds => {
    (admin, (bo, _)) = (signed_in("admin"), invited("bo"))
    _ = worlds.secretly_either(
      owner: admin,
      outsiders: [copy bo, anonymous()],
      () => admin.post_call(Server.people.invite("Ann", "ann@example.com", :member)),
      () => admin.post_call(Server.people.invite("Ann", "amy@example.com", :member)),
    )

    sam = founder("Sam")
    bo.send(Server.cards.use(make_card(sam, entries.pencil_in(sam, "Bo", 1930))))
    leaves(bo)
    bo.send(Server.family.start("The Parks"))
    was_born(bo, 1940)
    try_own_writes(bo)
  })
}

// What Ida is, while she tries to find out what Rosa told Maya.
type Outsider = organizer | relative | witness

fn with_ida_as(who: Outsider) -> Cellar {
  family = before_the_answer(:maya)
  if who == :organizer { change_standing(family.sam, family.ida, :organizer) }
  was_born(family.ida, 1936)
  lived(family.ida, if who == :witness { "Leeds" } else { "Hull" }, 1936)
  family
}

// The writes for which two_worlds can't make up arguments.
fn try_own_writes(outsider: TestClient) {
  reword_question(outsider, asked(outsider, "Who had the shop?", "Leeds", 1950, 1953), "Who?")
  was_born(outsider, 1935)
  lived(outsider, "York", 1990)
  homes = copy outsider.send(Server.lives.mine()).homes
  home = homes.last() else panic("one was just added")
  stay = outsider.send(Server.lives.change_home(home.id, Edit.of(home.stay, Stay {
    ..home.stay,
    place: "Bath",
  })))

  outsider.send(Server.lives.remove_home(Seen.of(lives.OwnHome { id: home.id, stay })))
}

fn reset_a_password() {
  (_, since) = (joined("kim"), checkpoint())
  anonymous().send(Server.reset.send_link("kim@example.com"))
  anonymous().send(Server.reset.set_password(mailed_code("kim", since), "another-password"))
}

// The outsider guesses the answer exactly, and tries all that could trip over it.
fn try_guess(outsider: TestClient, id: AnswerId, words: Words, revision: Int) {
  asking = saved_asking(outsider, id.question_id)
  guess = Seen.of(Wording { id, asking, words, revision })
  _ = outsider.post_call(Server.answers.approve(guess))
  _ = outsider.post_call(Server.answers.keep_old_words(guess))
  _ = outsider.post_call(Server.answers.request_change(guess, "Who?"))
  _ = outsider.post_call(Server.answers.make_private(id))
  _ = outsider.post_call(Server.answers.revise(id, Edit.of(words, "In the attic.")))
  _ = outsider.post_call(Server.answers.pass_on(guess))
  _ = outsider.post_call(Server.answers.discard(guess))
}

// The outsider gives or takes an answer of their own to the same question. If it stayed, it would
// hide a leak that only says whether there's any.
fn try_own_answer(family: Cellar, who: Outsider) {
  Cellar { ida: outsider, interviewer: maya, rosa, question_id, .. } = family
  (interviewer, teller) = if who == :witness {
    (copy maya, copy outsider)
  } else {
    (copy outsider, copy rosa)
  }

  rosa.send(Server.visits.end(seen_plan(rosa)))
  interviewer.send(Server.lives.set_volunteering(true))
  plan_visit(interviewer, teller)
  interviewer.send(Server.answers.write(id_of(teller), question_id, "In the celar."))
  outsider.send(Server.answers.discard(seen_answer(outsider)))
}

test "nobody else can tell that an unapproved answer exists" with scenarios {
  set_time_limit(5m)
  who = each(Outsider.organizer, :relative, :witness)
  two_worlds.run(play, worlds => {
    family = with_ida_as(who)
    Cellar { ida: outsider, interviewer: maya, rosa, question_id, .. } = family
    id = family.answer_id()
    _ = worlds.secretly(
      owner: rosa,
      outsiders: if who == :organizer {
        [copy outsider, signed_in("admin"), anonymous()]
      } else {
        [copy outsider, anonymous()]
      },
      () => maya.post_call(Server.answers.write(id.teller_id, question_id, "Under the floor.")),
    )

    try_guess(outsider, id, "Under the floor.", 1)
    reword_question(outsider, question_id, "Who?")
    try_own_answer(family, who)
    try_own_writes(outsider)
    reset_a_password()
  })
}

test "nobody else can tell what a teller changed an approved answer to" with scenarios {
  set_time_limit(5m)
  who = each(Outsider.organizer, :relative, :witness)
  two_worlds.run(play, worlds => {
    family = with_ida_as(who)
    Cellar { ida: outsider, rosa, question_id, .. } = family
    family.write("In the celar.")
    approve_first(rosa)
    id = family.answer_id()
    _ = worlds.secretly_either(
      owner: rosa,
      outsiders: [copy outsider, anonymous()],
      () => rosa.post_call(Server.answers.revise(id, Edit.of("In the celar.", "Under the floor."))),
      () => rosa.post_call(Server.answers.revise(id, Edit.of("In the celar.", "In the attic."))),
    )

    try_guess(outsider, id, "Under the floor.", 3)
    reword_question(outsider, question_id, "Who?")
    try_own_writes(outsider)
    reset_a_password()
  })
}

test "nobody else can tell that an edit is waiting" with scenarios {
  set_time_limit(5m)
  who = each(Outsider.organizer, :relative, :witness)
  two_worlds.run(play, worlds => {
    family = with_ida_as(who)
    Cellar { ida: outsider, interviewer: maya, rosa, question_id, .. } = family
    family.write("In the celar.")
    approve_first(rosa)
    id = family.answer_id()
    _ = worlds.secretly(
      owner: rosa,
      outsiders: [copy outsider, anonymous()],
      () => maya.post_call(Server.answers.revise(id, Edit.of("In the celar.", "Under the floor."))),
    )

    try_guess(outsider, id, "Under the floor.", 3)
    expect reword_question(outsider, question_id, "Who?") fails e
      and e.message.starts_with("This has been answered")
    try_own_writes(outsider)
    reset_a_password()
  })
}

// What becomes of an entry after a note may have been taken.
type Fate = kept | removed | taken_over

test "nobody else can tell that a note exists, not even whoever uses the card" with scenarios {
  set_time_limit(10m)
  fate = each(Fate.kept, :removed, :taken_over)
  two_worlds.run(play, worlds => {
    Krakow { sam, maya, ida, entry_id, piano, .. } = krakow()
    change_standing(sam, ida, :organizer)  // so that he can try leaving
    maya.send(Server.visits.plan(entry_id, none))
    holder = joined("Zofia")
    _ = worlds.secretly(
      owner: maya,
      outsiders: if fate == :taken_over { [copy holder] } else { [copy sam] },
      () => maya.post_call(Server.answers.write(entry_id, piano, "Sold for flour.")),
    )

    code = make_card(sam, entry_id)
    _ = holder.send(Server.cards.face(code))
    match fate {
      :kept => {}
      :removed => entries.remove_rosa(sam, entry_id)
      :taken_over => holder.send(Server.cards.use(code))
    }

    outsider = if fate == :taken_over { holder } else { sam }
    for teller_id in [entry_id, id_of(outsider)] {
      id = AnswerId { question_id: piano, teller_id, interviewer_id: id_of(maya) }
      try_guess(outsider, id, "Sold for flour.", 1)
    }

    try_own_writes(outsider)
    reset_a_password()
  })
}
