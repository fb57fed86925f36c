import test_tabs { css }
import server/scenarios { TestClient }
import ./family { Seat, change_standing, founder, id_of, leaves, seat_of }
import ./krakow { Krakow, krakow }
import ./lives { Stay, add_by_form }
import ./main { play }
import ./questions
import ./state { Standing }
import ./visits
import ./overview { suggested }

// Returns the new entry's id.
pub fn pencil_in(person: TestClient, name: UserName, birth_year: Year) -> Text {
  person.send(Server.entries.add(Particulars { name, birth_year }))
}

const rosa = Particulars { name: "Rosa", birth_year: 1936 }

pub fn correct_rosa(person: TestClient, id: Str, corrected: Particulars) {
  _ = person.send(Server.entries.correct(id, Edit.of(rosa, corrected)))
}

pub fn remove_rosa(person: TestClient, id: Str) {
  person.send(Server.entries.remove(Seen.of(Named { id, name: "Rosa" })))
}

test "an entry is matched and suggested as anyone is, and can be corrected" with scenarios {
  play(() => {
    family = krakow()
    Krakow { sam, maya, entry_id, .. } = family
    expect suggested(family.sam) == ["Rosa: The piano? The leaving?"]
    expect sam.send(Server.questions.list()).map(question => question.witnesses.sorted())
      == [["Ida", "Rosa (pencilled in)"], ["Rosa (pencilled in)"], []]

    too_early = Stay { place: "Lwów", moved_in: 1930, moved_out: 1936 }
    expect maya.send(Server.lives.add_home(too_early, entry_id)) fails e
      and e.message == "They weren't born until 1936."
    expect correct_rosa(maya, entry_id, Particulars { ..rosa, birth_year: 1937 }) fails e
      and e.message == "You've said that they lived in Kraków in 1936. Change that first."
    expect pencil_in(maya, "Leo", 1042) fails e and e.message.contains("make them over 125")
    expect pencil_in(maya, "Leo", 2028) fails e and e.message == "2028 hasn't happened yet."

    // Her home still begins in 1936, but she's now five in 1940.
    correct_rosa(sam, entry_id, Particulars { ..rosa, birth_year: 1935 })
    expect suggested(family.sam) == ["Rosa: The flood? The piano? The leaving?"]
  })
}

// Makes each change that an entry's keeper may, and returns whether each was accepted.
pub fn try_keeping(person: TestClient, id: Str, home: OwnHome) -> List<Bool> {
  moved = OwnHome { ..home, stay: Stay { ..home.stay, place: "Lwów" } }
  replies = [
    person.post_call(Server.entries.one(id)),
    person.post_call(Server.entries.correct(id, Edit.of(rosa, Particulars {
      ..rosa,
      relation: "Aunt",
    }))),
    person.post_call(Server.lives.add_home(home.stay, id)),
    person.post_call(Server.lives.change_home(home.id, Edit.of(home.stay, moved.stay), id)),
    person.post_call(Server.lives.remove_home(Seen.of(moved), id)),
    person.post_call(Server.visits.set_takes_visits(id, false)),
    person.post_call(Server.visits.set_takes_visits(id, true)),
    person.post_call(Server.entries.remove(Seen.of(Named { id, name: "Rosa" }))),
  ]

  expect replies.all(reply => reply.status() < 500)
  replies.map(reply => reply.status() < 300)
}

test "only whoever added an entry, or an organizer, can change or remove it" with scenarios {
  keeper = each("Maya", "Sam")
  play(() => {
    family = krakow()
    Krakow { sam, maya, ida, entry_id, .. } = family
    kept = maya.send(Server.entries.one(entry_id))
    for outsider in [copy ida, founder("Pat", "The Parks")] {
      expect try_keeping(outsider, entry_id, kept.homes[0]) == [false; 8]
    }

    expect maya.send(Server.entries.one(entry_id)) == kept
    person = if keeper == "Maya" { maya } else { sam }
    expect try_keeping(person, entry_id, kept.homes[0]) == [true; 8]
    expect family.names() == ["Ida", "Maya", "Sam"]
      and suggested(family.sam) == ["Ida: The leaving?"]
    expect try_keeping(person, entry_id, kept.homes[0]) == [false; 8]
  })
}

test "an entry with no visits isn't suggested, and removing one ends its visit" with scenarios {
  play(() => {
    family = krakow()
    Krakow { sam, maya, ida, entry_id, .. } = family
    sam.send(Server.visits.set_takes_visits(entry_id, false))
    expect suggested(family.sam) == ["Ida: The leaving?"]
    expect maya.send(Server.visits.plan(entry_id, none)) fails e and e.kind is :forbidden

    maya.send(Server.visits.set_takes_visits(entry_id, true))
    ida.send(Server.lives.set_volunteering(true))
    ida.send(Server.visits.plan(entry_id, none))
    remove_rosa(maya, entry_id)
    expect ida.send(Server.overview.today())?.planned.size == 0
  })
}

test "an entry never organizes, and a relative never becomes an entry" with scenarios {
  play(() => {
    Krakow { sam, ida, entry_id, .. } = krakow()
    seat = Seen.of(Seat { ..seat_of(sam).value, id: entry_id, standing: :pencilled })
    for standing in Standing.all {
      expect sam.send(Server.family.set_standing(seat, standing)) fails e and e.kind is :not_found
    }

    for standing in [Standing.pencilled, :former_entry] {
      expect change_standing(sam, ida, standing) fails e and e.kind is :invalid
    }

    expect sam.send(Server.entries.one(id_of(ida))) fails e and e.kind is :not_found
  })
}

test "an entry outlasts whoever added it, and doesn't count as company" with scenarios {
  play(() => {
    family = krakow()
    Krakow { sam, maya, ida, entry_id, .. } = family
    leaves(maya)
    leaves(ida)
    expect correct_rosa(maya, entry_id, rosa) fails e and e.kind is :forbidden
    correct_rosa(sam, entry_id, Particulars { ..rosa, name: "Róża" })
    expect suggested(family.sam) == ["Róża: The piano? The leaving?"]

    roster = sam.send(Server.family.roster())
    expect not roster.should_name_organizer and roster.departure.is_last
    leaves(sam)
  })
}

test "a family can have 200 entries at a time" with scenarios {
  play(() => {
    sam = founder("Sam")
    ids = List.filled_by(200, _ => pencil_in(sam, "Rosa", 1936))
    expect pencil_in(sam, "Leo", 1941) fails e
      and e.message.starts_with("A family can have up to 200")
    _ = pencil_in(founder("Pat", "The Parks"), "Leo", 1941)
    remove_rosa(sam, ids[0])
    _ = pencil_in(sam, "Leo", 1941)
  })
}

// ## On the page

test "an entry is marked wherever it's charted or suggested" with scenarios, test_tabs {
  play(() => {
    Krakow { ida, entry_id, piano, .. } = krakow()
    for (path, beside) in [
      ("/", ".best-visit"),
      ("/family", ".people"),
      ("/family", ".lifeline"),
      ("/questions/{piano}", ".witness"),
      ("/visits/{entry_id}", ".person"),
    ] {
      expect ida.open_tab(path).texts(css("{beside} .pencil-mark")) == ["Pencilled in by Maya"]
    }

    expect not ida.open_tab("/family").is_visible("Manage Rosa")
    expect ida.open_tab("/pencilled/{entry_id}").texts(css("h1"))
      == ["Only whoever pencilled them in, or an organizer, can change that."]
  })
}

test "a question with no witness offers to pencil one in" with scenarios, test_tabs {
  play(() => {
    family = krakow()
    tab = family.ida.open_tab("/questions/{family.flood}")
    tab.click("pencil in")
    tab.type("Their name", "Leo")
    tab.type("Year of birth", "1930")
    tab.type("Who they are in the family", "A cousin")
    tab.click("Next, where they've lived")
    add_by_form(tab, "Kraków", "1929", "1940")
    expect tab.is_visible("They weren't born until 1930.")
    add_by_form(tab, "Kraków", "1930", "1940")
    add_by_form(tab, "Hull", "1940", "")
    tab.click("Change Hull, since 1940")
    tab.type(css("dialog input[placeholder='Still there']"), "1990")
    tab.click("Save the change")
    expect tab.texts(css(".homes small")) == ["1930–1940", "1940–1990"]
    tab.click("Remove Hull, 1940–1990")
    tab.click("Remove it")
    expect tab.texts(css(".homes strong")) == ["Kraków"]

    tab.visit("/questions/{family.flood}")
    expect tab.texts(css(".witness > p > *"))
      == ["Leo", "There in 1940, aged 10", "Pencilled in by Ida"]
    tab.visit("/life")
    expect tab.texts(css(".homes small")) == ["1941–1957"]
  })
}

test "the Family screen leads to correcting, resting and removing an entry"
    with scenarios, test_tabs {
  play(() => {
    family = krakow()
    tab = family.sam.open_tab("/family")
    expect tab.attribute("Pencil someone in", "href") == "/pencil-in"
    tab.click("Manage Rosa")
    tab.type("Year of birth", "1935")
    tab.click("Save")
    expect suggested(family.sam) == ["Rosa: The flood? The piano? The leaving?"]
    tab.click("They can have visits")
    expect suggested(family.sam) == ["Ida: The leaving?"]

    tab.click("Remove from the family")
    tab.click("Remove")
    expect tab.texts(css(".people strong")) == ["Sam", "Maya", "Ida"]
  })
}
