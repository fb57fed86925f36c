// Using a card.
import tasks
import test_tabs { BrowserTab, css, open_tab }
import server/scenarios { TestClient, anonymous, as_user, checkpoint, kill, start, wait }
import ./account { joined, sign_in_by_form, signed_in }
import ./cards { expect_refused, is_working, joined_by_card, make_card, try_card }
import ./entries { pencil_in, try_keeping }
import ./family { asking, change_standing, founder, id_of, leaves }
import ./krakow { Krakow, krakow }
import ./lives
import ./main { play }
import ./people
import ./questions
import ./reset
import ./visits
import ./overview { suggested }

fn signed_in_by_name(sign_in_name: Str) -> TestClient {
  signing_in = Server.account.sign_in(sign_in_name, "a-password")
  as_user(sign_in_name).with_login(anonymous().post_call(signing_in))
}

test "a visitor takes over the entry's life, visit and memory, with no mail" with scenarios {
  play(() => {
    family = krakow()
    Krakow { sam, maya, entry_id, .. } = family
    family.take_note()
    family.mark_leaving(maya, entry_id, true)
    home = copy maya.send(Server.entries.one(entry_id)).homes[0]
    (since, code) = (checkpoint(), make_card(sam, entry_id))
    _ = joined_by_card(code, "rosa36")
    wait(1m)
    expect since.outgoing_calls("MAIL").is_empty()
    expect_refused(code)

    kill()
    start([])
    rosa = signed_in_by_name(" Rosa36 ")
    expect family.names() == ["Ida", "Maya", "Rosa", "Sam"]
    expect rosa.send(Server.family.me()).standing == :member
    sheet = sam.send(Server.visits.sheet(id_of(rosa)))
    expect sheet.teller.pencilled_by is none and sheet.visit?.interviewer == "Maya"
    expect sam.send(Server.overview.today())?.planned.size == 1

    for former_keeper in [copy sam, copy maya] {
      for id in [copy entry_id, id_of(rosa)] {
        // An organizer can say "no visits" of anyone.
        may_rest = id != entry_id and id_of(former_keeper) == id_of(sam)
        expect try_keeping(former_keeper, id, home).count(is_accepted => is_accepted)
          == if may_rest { 2 } else { 0 }
        expect family.mark_leaving(former_keeper, id, false) fails e and e.kind is :not_found
      }
    }

    life = rosa.send(Server.lives.mine())
    expect life.homes == [home] and life.about?.birth_year == 1936 and not life.is_volunteer
    expect suggested(family.sam) == ["Rosa: The piano?", "Ida: The leaving?"]
  })
}

test "the entry's no visits counts as an organizer's, whoever said it" with scenarios {
  play(() => {
    family = krakow()
    Krakow { sam, maya, entry_id, .. } = family
    maya.send(Server.visits.set_takes_visits(entry_id, false))
    rosa = family.rosa_joins()
    expect not rosa.send(Server.lives.mine()).takes_visits
    expect maya.send(Server.visits.set_takes_visits(id_of(rosa), true)) fails e
      and e.kind is :forbidden
    sam.send(Server.visits.set_takes_visits(id_of(rosa), true))
    expect rosa.send(Server.lives.mine()).takes_visits
  })
}

test "of two visitors who use a card at once, one gets in and the other has no account"
    with scenarios {
  play(() => {
    family = krakow()
    code = make_card(family.sam, family.entry_id)
    names: List<Text> = ["rosa36", "impostor"]
    replies = tasks.map(names, name => try_card(code, name))
    loser = replies.find_where(reply => reply.status() != 200) else panic("both got in")
    expect replies[1 - loser].status() == 200 and replies[loser].body == try_card("wrong", "x").body

    accounts = signed_in("admin").send(Server.people.list()).map(person => copy person.email)
    expect accounts.filter(name => not name.has('@')) == [names[1 - loser]]
    expect family.names() == ["Ida", "Maya", "Rosa", "Sam"]
  })
}

test "of a visitor and an account that use a card at once, one gets in" with scenarios {
  play(() => {
    family = krakow()
    (code, other) = (make_card(family.sam, family.entry_id), joined("Zofia"))
    replies = tasks.map([false, true], is_visitor => {
      if is_visitor { try_card(code, "rosa36") } else { other.post_call(Server.cards.use(code)) }
    })

    expect replies.map(reply => reply.status()).sorted() == [200, 404] and family.names().size == 4
  })
}

test "a card is only for someone new to the family, and a refusal doesn't use it up"
    with scenarios {
  play(() => {
    family = krakow()
    Krakow { sam, maya, ida, entry_id, .. } = family
    (code, pat, will, shy) = (
      make_card(sam, entry_id),
      founder("Pat", "The Parks"),
      asking(sam, "Will"),
      asking(sam, "Shy"),
    )
    for person in [copy ida, copy pat, copy will, asking(pat, "Kim")] {
      expect person.send(Server.cards.use(code)) fails e
        and e.message.starts_with("You're already with")
    }

    leaves(maya)
    shy.send(Server.family.take_back_request())
    change_standing(sam, will, :left)
    for person in [maya, shy, will] {
      expect person.send(Server.cards.use(code)) fails e
        and e.message.starts_with("You've been in The Lewins")
    }

    _ = joined_by_card(make_card(pat, pencil_in(pat, "Róża", 1930)), "róża")
    for (sign_in_name, reason) in [
      ("rosa@example.com", "can't have an @"),
      ("rosa＠example.com", "can't have an @"),
      (" RÓŻA", "Someone already has"),
      (" ", "Choose a short"),
    ] {
      expect try_card(code, sign_in_name).contains(reason)
    }

    expect try_card(code, "rosa36", "short").contains("too short") and is_working(code)

    rosa = joined("Rosa Lewin", mailbox: "rosa")
    rosa.send(Server.cards.use(code))
    expect family.names() == ["Ida", "Rosa Lewin", "Sam"]
    expect sam.send(Server.questions.list()).map(question => question.witnesses.sorted())
      == [["Ida", "Rosa Lewin"], ["Rosa Lewin"], []]
  })
}

test "nobody can reset a sign-in name's password, but staff can disable it" with scenarios {
  play(() => {
    (rosa, admin) = (krakow().rosa_joins(), signed_in("admin"))
    since = checkpoint()
    anonymous().send(Server.reset.send_link("rosa36"))
    for name in ["rosa36", "leo41", "leo@home"] {
      expect admin.send(Server.people.invite("Someone", name, :member)) fails e
        and e.message == "That isn't a valid email address."
    }

    wait(1m)
    expect since.outgoing_calls("MAIL").is_empty()

    admin.send(Server.people.set_disabled(id_of(rosa), true))
    expect rosa.send(Server.family.me()) fails e and e.kind is :signed_out
    expect anonymous().send(Server.account.sign_in("rosa36", "a-password")) fails _
  })
}

// ## On the page

fn join_as(tab: BrowserTab, sign_in_name: Str, password: Str = "a-password") {
  tab.type("Choose a sign-in name", sign_in_name)
  tab.type("Choose a password", password)
  tab.type("Type the password again", "a-password")
  tab.click("Join")
}

test "a card is shown once, and its code lets a visitor join and sign in again"
    with scenarios, test_tabs {
  play(() => {
    family = krakow()
    expect not family.maya.open_tab("/pencilled/{family.entry_id}").is_visible("Make a card")
    sams = family.sam.open_tab("/pencilled/{family.entry_id}")
    sams.click("Make a card")
    code = copy sams.texts(css(".card-code"))[0]
    expect sams.texts(css(".card-link"))[0].ends_with("/card#{code}")
    expect sams.has_text(css(".joining-card"), "It works once, until Mar 31, 2027")
    sams.click("Done")
    expect not sams.screen().contains(code) and sams.has_text(css(".issued"), "Sam has made a card")

    tab = open_tab("/", browser: "Rosa's")
    tab.click("I have a card")
    tab.type("The code on your card", "1234")
    tab.click("Continue")
    expect tab.has_text(css(".alert"), "That card doesn't work.")
    tab.type("The code on your card", code.upper_ascii().replace("-", " "))
    tab.click("Continue")
    expect tab.texts(css("hgroup > *")) == ["Join The Lewins", "This card is for Rosa."]
    expect tab.value("Your name") == "Rosa"
      and tab.has_text(css(".alert"), "Nobody can reset this password")

    tab.type("Your name", "Róża")
    join_as(tab, "rosa@example.com")
    expect tab.is_visible("A sign-in name can't have an @ in it.")
    join_as(tab, "rosa36")
    expect tab.texts(css("h1")) == ["The Lewins"] and tab.address() == "/"
    expect family.names() == ["Ida", "Maya", "Róża", "Sam"]

    tab.click("Sign out")
    tab.click("No email? Use a sign-in name")
    tab.type("Sign-in name", "rosa36")
    tab.type("Password", "a-password")
    tab.click("Sign in")
    tab.click("Family")
    expect tab.texts(css(".people strong")).has("Róża") and tab.count(css(".pencil-mark")) == 0
  })
}

test "two passwords that differ make no account, and leave the card working"
    with scenarios, test_tabs {
  mistyped = each("a-pasword", "A-password", "a-password ")
  play(() => {
    Krakow { sam, entry_id, .. } = krakow()
    code = make_card(sam, entry_id)
    tab = open_tab("/card#{code}", browser: "Rosa's")
    join_as(tab, "rosa36", mistyped)
    expect tab.is_visible("The two passwords differ. Type them again.") and is_working(code)
    expect signed_in("admin").send(Server.people.list()).all(person => person.email != "rosa36")

    // Correcting just the first is enough.
    tab.type("Choose a password", "a-password")
    tab.click("Join")
    expect tab.texts(css("h1")) == ["The Lewins"]
    expect signed_in_by_name("rosa36").send(Server.family.me()).standing == :member
  })
}

test "a card's link lets someone sign in, and join with their own account"
    with scenarios, test_tabs {
  play(() => {
    family = krakow()
    (_, code) = (joined("Rosa Lewin", mailbox: "rosa"), make_card(family.sam, family.entry_id))
    tab = open_tab("/card#{code}", browser: "Rosa's")
    tab.click("I already have an account")
    sign_in_by_form(tab, "rosa", "a-password")
    tab.click("Join as Rosa Lewin")
    expect tab.texts(css("h1")) == ["The Lewins"]
    expect suggested(family.sam) == ["Rosa Lewin: The piano? The leaving?"]
  })
}

test "on a relative's device, a card is refused until they sign out" with scenarios, test_tabs {
  play(() => {
    family = krakow()
    tab = family.ida.open_tab("/card#{make_card(family.sam, family.entry_id)}")
    tab.click("Join as Ida")
    expect tab.screen().contains("You're already with The Lewins.")
    tab.click("Sign out")
    join_as(tab, "rosa36")
    expect family.names() == ["Ida", "Maya", "Rosa", "Sam"] and suggested(family.sam).size == 1
    expect tab.texts(css("h1")) == ["The Lewins"]
  })
}

test "a visitor whose reply is lost has joined once, and is told to sign in"
    with scenarios, test_tabs {
  play(() => {
    family = krakow()
    tab = open_tab("/card#{make_card(family.sam, family.entry_id)}", browser: "Rosa's")
    tab.set_network(:lost_reply(1))
    join_as(tab, "rosa36")
    wait(40s)
    expect tab.screen().contains("You may have joined.")
    expect signed_in_by_name("rosa36").send(Server.family.me()).family_name == "The Lewins"
  })
}

test "an organizer replaces a card, and cancels it" with scenarios, test_tabs {
  play(() => {
    family = krakow()
    first = make_card(family.sam, family.entry_id)
    tab = family.sam.open_tab("/pencilled/{family.entry_id}")
    tab.click("Make a new card")
    tab.click("Replace it")
    second = copy tab.texts(css(".card-code"))[0]
    expect is_working(second) and not is_working(first)
    tab.click("Done")
    tab.click("Cancel the card")
    expect not is_working(second) and tab.is_visible("Make a card")
  })
}
