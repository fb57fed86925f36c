import server/scenarios { Reply, TestClient, anonymous, as_user, kill, start, wait }
import ./account { signed_in }
import ./entries { pencil_in, remove_rosa }
import ./family { asks_to_join, change_standing, founder, id_of, leaves, seat_of }
import ./krakow { Krakow, krakow }
import ./main { play }
import ./people

// Returns its code.
pub fn make_card(organizer: TestClient, entry_id: Str) -> Text {
  organizer.send(Server.cards.make(entry_id))
}

pub fn try_card(code: Str, sign_in_name: Str, password: Str = "a-password") -> Reply {
  anonymous().post_call(Server.cards.join(code, "Rosa", sign_in_name, password))
}

pub fn joined_by_card(code: Str, sign_in_name: Str) -> TestClient {
  as_user(sign_in_name).with_login(try_card(code, sign_in_name))
}

pub fn seen_card(organizer: TestClient, entry_id: Str) -> Seen<Issued> {
  Seen.of(organizer.send(Server.entries.one(entry_id)).card else panic("it has no card"))
}

pub fn is_working(code: Str) -> Bool {
  anonymous().post_call(Server.cards.face(code)).status() == 200
}

// Nobody may be able to tell this code from one that never was.
pub fn expect_refused(code: Str) {
  (reply, made_up) = (
    anonymous().post_call(Server.cards.face(code)),
    anonymous().post_call(Server.cards.face("0123456789abcdefghjk")),
  )
  expect reply.contains("That card doesn't work.")
  expect reply.status() == made_up.status() and reply.body == made_up.body

  // The admin's sign-in name would be refused too, but only to someone whose card works.
  for name in ["rosa36", "admin@example.com"] { expect try_card(code, name).body == made_up.body }
  expect signed_in("admin").post_call(Server.cards.use(code)).body == made_up.body
}

test "a card tells its holder two names, however its code is typed" with scenarios {
  play(() => {
    Krakow { sam, entry_id, .. } = krakow()
    code = make_card(sam, entry_id)
    kill()
    start([])
    sloppy =
      " {code[..4].upper_ascii()}-{code[4..8]} {code[8..]}\n".replace("0", "O").replace("1", "l")
    for typed in [copy code, sloppy] {
      expect anonymous().send(Server.cards.face(typed))
        == Face { family_name: "The Lewins", name: "Rosa" }
    }

    for wrong in ["", code[1..], "{code}0"] { expect_refused(wrong) }
  })
}

test "only an organizer makes, sees or cancels a card" with scenarios {
  play(() => {
    Krakow { sam, maya, ida, entry_id, .. } = krakow()
    (code, pat) = (make_card(sam, entry_id), founder("Pat", "The Parks"))
    seen = seen_card(sam, entry_id)
    for relative in [copy maya, copy ida] {
      expect make_card(relative, entry_id) fails e and e.kind is :forbidden
      expect relative.send(Server.cards.cancel(seen)) fails e and e.kind is :forbidden
    }

    expect make_card(pat, entry_id) fails e and e.kind is :not_found
    expect pat.send(Server.cards.cancel(seen)) fails e and e.kind is :not_found
    expect make_card(sam, seat_of(ida).value.id) fails e and e.kind is :not_found
    expect maya.send(Server.entries.one(entry_id)).card is none and is_working(code)
  })
}

test "a new card replaces the last, and a late cancel doesn't stop it" with scenarios {
  play(() => {
    Krakow { sam, entry_id, .. } = krakow()
    first = make_card(sam, entry_id)
    seen = seen_card(sam, entry_id)
    wait(1s)
    second = make_card(sam, entry_id)
    expect_refused(first)
    expect sam.send(Server.cards.cancel(seen)) fails e and e.kind is :invalid
    expect is_working(second)
  })
}

test "a card works for 30 days" with scenarios {
  play(() => {
    Krakow { sam, entry_id, .. } = krakow()
    code = make_card(sam, entry_id)
    wait(719h)
    expect is_working(code) and sam.send(Server.entries.one(entry_id)).card is not none
    wait(1h)
    expect_refused(code)

    // A session is as long.
    expect signed_in("Sam").send(Server.entries.one(entry_id)).card is none
    wait(24h)
    expect_refused(code)
  })
}

type Stop = cancelled | entry_removed | maker_demoted | maker_removed | maker_left

test "a card that's stopped stays so, and another organizer's goes on" with scenarios {
  stop = each(Stop.cancelled, :entry_removed, :maker_demoted, :maker_removed, :maker_left)
  play(() => {
    Krakow { sam, maya, ida, entry_id, .. } = krakow()
    change_standing(sam, ida, :organizer)
    (code, idas) = (make_card(sam, entry_id), make_card(ida, pencil_in(ida, "Leo", 1930)))
    match stop {
      :cancelled => ida.send(Server.cards.cancel(seen_card(ida, entry_id)))
      :entry_removed => remove_rosa(maya, entry_id)
      :maker_demoted => change_standing(ida, sam, :member)
      :maker_removed => change_standing(ida, sam, :left)
      :maker_left => leaves(sam)
    }

    expect_refused(code)
    if stop is :maker_removed | :maker_left { asks_to_join(sam, ida) }

    change_standing(ida, sam, :organizer)
    expect_refused(code)
    expect is_working(idas)
  })
}

test "a card goes on working when its maker's account is disabled" with scenarios {
  play(() => {
    Krakow { sam, entry_id, .. } = krakow()
    code = make_card(sam, entry_id)
    signed_in("admin").send(Server.people.set_disabled(id_of(sam), true))
    expect joined_by_card(code, "rosa36").send(Server.family.me()).family_name == "The Lewins"
  })
}

test "the last to leave takes their cards with them" with scenarios {
  play(() => {
    Krakow { sam, maya, ida, entry_id, .. } = krakow()
    leaves(maya)
    leaves(ida)
    code = make_card(sam, entry_id)
    expect sam.send(Server.family.roster()).departure.is_last
    leaves(sam)
    expect_refused(code)
  })
}
