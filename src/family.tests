import test_tabs { css, open_tab }
import server/scenarios { TestClient, anonymous, wait }
import ./account { join_by_form, joined }
import ./answers { first_answer }
import ./krakow { Krakow, krakow }
import ./left_behind
import ./lives
import ./main { play }
import ./visits { plan_visit }

// Returns the organizer of a new family.
pub fn founder(name: Str, family_name: Str = "The Lewins") -> TestClient {
  organizer = joined(name)
  organizer.send(Server.family.start(family_name))
  organizer
}

// Returns someone new, who is waiting for `organizer` to let them in.
pub fn asking(organizer: TestClient, name: Str) -> TestClient {
  newcomer = joined(name)
  asks_to_join(newcomer, organizer)
  newcomer
}

// Returns someone new, whom `organizer` has let in.
pub fn let_in(organizer: TestClient, name: Str) -> TestClient {
  newcomer = joined(name)
  admit(organizer, newcomer)
  newcomer
}

// `person` follows the link to the family that `relative` is in.
pub fn asks_to_join(person: TestClient, relative: TestClient) {
  person.send(Server.family.ask_to_join(family_id_of(relative)))
}

pub fn change_standing(organizer: TestClient, person: TestClient, standing: Standing) {
  organizer.send(Server.family.set_standing(seat_of(person), standing))
}

// `person` asks to join, and is let in.
pub fn admit(organizer: TestClient, person: TestClient) {
  asks_to_join(person, organizer)
  change_standing(organizer, person, :member)
}

pub fn family_id_of(relative: TestClient) -> Text {
  copy relative.send(Server.family.roster()).family_id
}

pub fn id_of(person: TestClient) -> Text { copy person.send(Server.family.me()).id }

pub fn seat_of(person: TestClient) -> Seen<Seat> {
  me = person.send(Server.family.me())
  Seen.of(me.seat else Seat { id: me.id, family_id: "", standing: :left, revision: 0 })
}

pub fn leaves(person: TestClient) {
  person.send(Server.family.leave(Seen.of(person.send(Server.family.roster()).departure)))
}

test "a newcomer starts a family" with scenarios, test_tabs {
  play(() => {
    tab = open_tab("/")
    join_by_form(tab, "Sam")
    tab.type("Family name", "The Lewins")
    tab.click("Start our family")
    expect tab.texts(css("h1")) == ["The Lewins"]
  })
}

test "a relative follows the link, and waits to be let in" with scenarios, test_tabs {
  play(() => {
    sam = founder("Sam")
    (sams_tab, family_id) = (sam.open_tab("/family"), family_id_of(sam))
    expect sams_tab.value("Invitation link").ends_with("/join/{family_id}")

    rosas_tab = open_tab("/join/{family_id}", browser: "Rosa's")
    expect rosas_tab.has_text(css(".reminder"), "A relative has invited you.")
    join_by_form(rosas_tab, "Rosa")
    rosas_tab.click("Ask to join")
    expect rosas_tab.is_visible("You've asked to join The Lewins")

    wait(5s)
    expect sams_tab.has_text(css(".newcomers"), "Rosa@example.com")
    sams_tab.click("Let Rosa in")
    expect sams_tab.texts(css(".people strong")) == ["Sam", "Rosa"]
    wait(5s)
    expect rosas_tab.texts(css("h1")) == ["The Lewins"]
  })
}

test "nobody is in two families at once" with scenarios {
  play(() => {
    (sam, pat) = (founder("Sam"), founder("Pat", "The Parks"))
    refusal = "You're already with The Lewins. Leave that family first."
    expect sam.send(Server.family.start("The Others")) fails e and e.message == refusal
    expect asks_to_join(sam, pat) fails e and e.message == refusal

    leaves(sam)
    asks_to_join(sam, pat)
    expect sam.send(Server.family.me()).family_name == "The Parks"
  })
}

test "only those who are let in see the family, and only organizers its newcomers" with scenarios {
  play(() => {
    sam = founder("Sam")
    (rosa, will) = (let_in(sam, "Rosa"), asking(sam, "Will"))
    expect rosa.send(Server.family.roster()).newcomers.is_empty()
    expect anonymous().send(Server.family.roster()) fails e and e.kind is :signed_out
    expect will.send(Server.family.roster()) fails e
      and e.message == "You're still waiting to be let into The Lewins."
    for caller in [copy rosa, copy will] {
      expect change_standing(caller, will, :member) fails e and e.kind is :forbidden
    }
  })
}

test "the only organizer hands over before leaving" with scenarios, test_tabs {
  play(() => {
    sam = founder("Sam")
    maya = let_in(sam, "Maya")
    expect leaves(sam) fails e and e.message == "Make someone else an organizer before you leave."
    expect change_standing(sam, sam, :member) fails e and e.kind is :forbidden

    tab = sam.open_tab("/family")
    tab.click("Manage Maya")
    tab.click("Make an organizer")
    tab.click("Leave")
    tab.click("Leave the family")
    expect tab.is_visible("Start our family")
    mayas_tab = maya.open_tab("/family")
    mayas_tab.click("Leave")
    expect mayas_tab.has_text(css("dialog"), "You're the only one here")
    expect maya.send(Server.family.roster()).people.map(person => copy person.teller.name)
      == ["Maya"]
  })
}

test "the only organizer is advised to name a second" with scenarios, test_tabs {
  play(() => {
    sam = founder("Sam")
    (ida, tab) = (asking(sam, "Ida"), sam.open_tab("/family"))
    expect tab.count(css(".advice")) == 0

    tab.click("Let Ida in")
    _ = let_in(sam, "Rosa")
    expect tab.has_text(css(".advice"), "Name a second")
    expect ida.open_tab("/family").count(css(".advice")) == 0

    tab.click("Manage Ida")
    tab.click("Make an organizer")
    expect tab.count(css(".advice")) == 0 and ida.open_tab("/family").count(css(".advice")) == 0

    leaves(sam)
    expect ida.open_tab("/family").has_text(css(".advice"), "Name a second")
  })
}

test "someone who is removed has to be let in again" with scenarios, test_tabs {
  play(() => {
    sam = founder("Sam")
    (maya, tab) = (let_in(sam, "Maya"), sam.open_tab("/family"))
    tab.click("Manage Maya")
    tab.click("Remove from the family")
    tab.click("Remove")
    asks_to_join(maya, sam)
    expect maya.send(Server.family.roster()) fails e and e.kind is :forbidden
  })
}

test "someone who is let in again has her life and her private answer, but not her visit"
    with scenarios {
  play(() => {
    Krakow { sam, maya, ida, leaving, .. } = krakow()
    plan_visit(maya, ida)
    maya.send(Server.answers.write(id_of(ida), leaving, "By night."))
    ida.send(Server.answers.make_private(first_answer(ida).wording.id))
    life = ida.send(Server.lives.mine())
    change_standing(sam, ida, :left)
    expect ida.send(Server.left_behind.stories()).is_empty()
    expect first_answer(maya).wording.words == "By night."

    admit(sam, ida)
    expect ida.send(Server.lives.mine()) == life
    expect first_answer(ida).wording.words == "By night."
      and first_answer(ida).stage == :kept_private
    expect ida.send(Server.visits.sheet(id_of(ida))).visit is none
  })
}

test "a link leads nowhere once everyone has left" with scenarios {
  play(() => {
    sam = founder("Sam")
    family_id = family_id_of(sam)
    leaves(sam)
    expect joined("Rosa").send(Server.family.ask_to_join(each(copy family_id, "made-up"))) fails e
      and e.kind is :not_found
  })
}

test "nobody is left waiting for a family that everyone has left" with scenarios, test_tabs {
  play(() => {
    sam = founder("Sam")
    (will, ann) = (asking(sam, "Will"), asking(sam, "Ann"))
    maya = let_in(sam, "Maya")
    change_standing(sam, maya, :organizer)
    leaves(sam)
    tab = will.open_tab("/")
    expect tab.is_visible("You've asked to join The Lewins")

    leaves(maya)
    wait(5s)
    expect tab.is_visible("Start our family") and ann.send(Server.family.me()).standing == :left
  })
}
