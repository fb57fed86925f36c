// What's already written down, as a volunteer's first screen counts it.
import calls { Seen }
import test_tabs { BrowserTab, css, wait }
import server/scenarios { TestClient, kill, start }
import ./answers { Wording }
import ./cards { joined_by_card, make_card }
import ./entries { pencil_in }
import ./family { founder, id_of, leaves, let_in }
import ./lives { Cue, Stay, lived, was_born }
import ./main { play }
import ./overview { suggested }
import ./questions { Asking, asked, change_question }
import ./visits { plan_visit, seen_plan }

// Sam is the organizer, Maya is a volunteer, and Leo is pencilled in.
data Round {
  sam: TestClient,
  maya: TestClient,
  rosa: TestClient,
  ida: TestClient,
  leo_id: Text,
  piano: Text,    // Rosa
  school: Text,   // Rosa and Ida
  leaving: Text,  // Rosa and Ida
  shop: Text,     // Leo
}

fn before_the_visit() -> Round {
  sam = founder("Sam")
  (maya, rosa, ida) = (let_in(sam, "Maya"), let_in(sam, "Rosa"), let_in(sam, "Ida"))
  maya.send(Server.lives.set_volunteering(true))
  was_born(rosa, 1936)
  lived(rosa, "Kraków", 1936, 1948)
  was_born(ida, 1941)
  lived(ida, "Kraków", 1941, 1957)
  leo_id = pencil_in(sam, "Leo", 1945)
  sam.send(Server.lives.add_home(Stay { place: "Leeds", moved_in: 1950, moved_out: none }, leo_id))
  Round {
    piano: asked(sam, "piano", "Kraków", 1943, 1945),
    school: asked(sam, "school", "Kraków", 1946, 1946),
    leaving: asked(sam, "leaving", "Kraków", 1947, 1948),
    shop: asked(sam, "shop", "Leeds", 1960, 1960),
    sam,
    maya,
    rosa,
    ida,
    leo_id,
  }
}

// Maya has written down all three of Rosa's answers.
fn after_the_visit() -> Round {
  round = before_the_visit()
  plan_visit(round.maya, round.rosa)
  for id in [copy round.piano, copy round.school, copy round.leaving] { round.ask_rosa(id) }
  round.maya.send(Server.visits.end(seen_plan(round.rosa)))
  round
}

fn Round.ask_rosa(self, question_id: Str) {
  @maya.send(Server.answers.write(id_of(@rosa), question_id, "I remember."))
}

fn Round.take_note(self) {
  @maya.send(Server.visits.plan(@leo_id, none))
  @maya.send(Server.answers.write(@leo_id, @shop, "It sold hats."))
}

fn seen(person: TestClient, question_id: Str) -> Seen<Wording> {
  own = person.send(Server.answers.mine())
    .first_where(it => it.wording.id.question_id == question_id)
  Seen.of(own?.wording else panic("they have no such answer"))
}

// How many are answered, unanswered, written down, and with nobody to ask.
fn tallies(person: TestClient) -> (Int, Int, Int, Int) {
  today = person.send(Server.overview.today()) else panic("they're in the family")
  (today.answered, today.unanswered, today.written_down, today.nobody_to_ask)
}

test "what's written down counts toward no visit" with scenarios {
  play(() => {
    round = before_the_visit()
    Round { maya, rosa, piano, school, leaving, .. } = round
    expect suggested(maya) == ["Rosa: piano school leaving", "Leo: shop"]

    plan_visit(maya, rosa)
    round.ask_rosa(piano)
    round.ask_rosa(leaving)
    expect suggested(maya) == ["Rosa: school", "Leo: shop"] and tallies(maya) == (0, 4, 2, 0)

    round.ask_rosa(school)
    maya.send(Server.visits.end(seen_plan(rosa)))
    expect suggested(maya) == ["Leo: shop"]
    kill()
    start([])
    expect suggested(maya) == ["Leo: shop"] and tallies(maya) == (0, 4, 3, 0)
  })
}

test "an answer that's kept private or taken out only rules out its teller" with scenarios {
  play(() => {
    Round { maya, rosa, piano, school, leaving, .. } = after_the_visit()
    rosa.send(Server.answers.approve(seen(rosa, piano)))
    rosa.send(Server.answers.request_change(seen(rosa, school), "It was in 1947."))
    rosa.send(Server.answers.make_private(seen(rosa, leaving).value.id))
    expect suggested(maya) == ["Ida: leaving", "Leo: shop"] and tallies(maya) == (1, 3, 1, 0)

    rosa.send(Server.answers.make_private(seen(rosa, piano).value.id))
    expect suggested(maya) == ["Ida: leaving", "Leo: shop"] and tallies(maya) == (0, 4, 1, 1)

    rosa.send(Server.answers.discard(seen(rosa, piano)))
    expect suggested(maya) == ["Rosa: piano", "Ida: leaving", "Leo: shop"]
  })
}

test "a note counts as coming from whoever takes its entry over" with scenarios {
  play(() => {
    round = after_the_visit()
    Round { sam, maya, leo_id, shop, .. } = round
    round.take_note()
    expect suggested(maya).is_empty() and tallies(maya) == (0, 4, 4, 0)

    leo = joined_by_card(make_card(sam, leo_id), "leo45")
    expect suggested(maya).is_empty() and tallies(maya) == (0, 4, 4, 0)
    leo.send(Server.visits.set_takes_visits(id_of(leo), false))
    expect suggested(maya).is_empty() and tallies(maya) == (0, 4, 3, 1)
    leo.send(Server.visits.set_takes_visits(id_of(leo), true))

    // He can't tell that there's a note until it's passed on.
    expect tallies(leo) == (0, 4, 0, 0)
    maya.send(Server.answers.pass_on(seen(maya, shop)))
    expect suggested(maya).is_empty() and tallies(maya) == (0, 4, 4, 0)
    expect tallies(leo) == (0, 4, 1, 0)
  })
}

type Loss = no_visits | left | never_there

test "it only counts while its teller is a witness who can have visits" with scenarios {
  loss = each(Loss.no_visits, :left, :never_there)
  play(() => {
    Round { maya, rosa, .. } = after_the_visit()
    match loss {
      :no_visits => rosa.send(Server.visits.set_takes_visits(id_of(rosa), false))
      :left => leaves(rosa)
      :never_there =>
        rosa.send(Server.lives.remove_home(Seen.of(rosa.send(Server.lives.mine()).homes[0])))
    }

    expect suggested(maya) == ["Ida: school leaving", "Leo: shop"]
    expect tallies(maya) == (0, 4, 0, 1)
  })
}

test "a note stops counting when its entry is removed" with scenarios {
  play(() => {
    round = after_the_visit()
    round.take_note()
    round.sam.send(Server.entries.remove(Seen.of(entries.Named { id: round.leo_id, name: "Leo" })))
    expect suggested(round.maya).is_empty() and tallies(round.maya) == (0, 4, 3, 1)
  })
}

test "a question stays written down if it's reworded or forgotten, but not if it's set aside"
    with scenarios {
  play(() => {
    Round { sam, maya, rosa, piano, .. } = after_the_visit()
    asking = change_question(sam, piano, saved => Asking { ..saved, text: "organ" })
    rosa.send(Server.lives.set_forgotten(Seen.of(Cue { question_id: piano, asking }), true))
    expect suggested(maya) == ["Leo: shop"] and tallies(maya) == (0, 4, 3, 0)

    sam.send(Server.questions.set_aside(piano, true))
    expect tallies(maya) == (0, 3, 2, 0)
  })
}

test "only an answer's two people count it, and not an organizer or another volunteer"
    with scenarios {
  play(() => {
    round = after_the_visit()
    Round { sam, rosa, ida, leaving, .. } = round
    round.take_note()
    rosa.send(Server.answers.make_private(seen(rosa, leaving).value.id))
    ida.send(Server.lives.set_volunteering(true))
    for other in [sam, ida] {
      expect suggested(other) == ["Rosa: piano school leaving", "Leo: shop"]
      expect tallies(other) == (0, 4, 0, 0)
    }

    expect suggested(rosa) == ["Ida: leaving", "Leo: shop"] and tallies(rosa) == (0, 4, 2, 0)
  })
}

// ## On the page

test "the first screen follows what's written down, and says when that's all"
    with scenarios, test_tabs {
  play(() => {
    round = after_the_visit()
    Round { sam, maya, leo_id, shop, .. } = round
    tab = maya.open_tab("/")
    expect tab.texts(css("article h2")) == ["Leo"] and tab.is_visible("1 of 4")
    expect tab.texts(css(".tally dt")) == [
      "Questions answered",
      "Still unanswered",
      "Of those, written down",
      "Of those, with nobody to ask",
    ]
    expect tab.texts(css(".tally dd")) == ["0", "4", "3", "0"]
    expect not tab.is_visible("All that can be asked is written down")

    round.take_note()
    expect_all_written_down(tab, ["0", "4", "4", "0"])
    _ = joined_by_card(make_card(sam, leo_id), "leo45")
    expect_all_written_down(tab, ["0", "4", "4", "0"])
    maya.send(Server.answers.pass_on(seen(maya, shop)))
    expect_all_written_down(tab, ["0", "4", "4", "0"])
    _ = asked(sam, "ferry", "Hull", 1950, 1950)
    expect_all_written_down(tab, ["0", "5", "4", "1"])

    tab.click("My answers")
    expect tab.texts(css("h1")) == ["My answers"]
  })
}

fn expect_all_written_down(tab: BrowserTab, tallied: [Text]) {
  wait(5s)
  expect tab.count(css("article")) == 0 and tab.texts(css(".tally dd")) == tallied
  expect tab.is_visible("All that can be asked is written down")
  expect not tab.is_visible("There's nobody to ask yet")
}
