import test_tabs { BrowserTab, css }
import server/scenarios { TestClient }
import ./family { founder }
import ./main { play }

pub fn was_born(person: TestClient, birth_year: Year, relation: Relation = "") {
  saved = copy person.send(Server.lives.mine()).about
  _ = person.send(Server.lives.set_about(Edit.of(saved, some(About { birth_year, relation }))))
}

pub fn lived(person: TestClient, place: PlaceName, moved_in: Year, moved_out: Year? = none) {
  person.send(Server.lives.add_home(Stay { place, moved_in, moved_out }))
}

pub fn add_by_form(tab: BrowserTab, place: Str, moved_in: Str, moved_out: Str) {
  tab.type("Place", place)
  tab.type("From", moved_in)
  tab.type("Until", moved_out)
  tab.click("Add this place")
}

test "a relative lists their homes, which are shown in order" with scenarios, test_tabs {
  play(() => {
    rosa = founder("Rosa")
    tab = rosa.open_tab("/life")
    expect tab.is_visible("First save the year that you were born.")
    tab.type("Year of birth", "1938")
    tab.click("Save")
    add_by_form(tab, "Leeds", "1951", "")
    add_by_form(tab, " Nowy  Sącz", "1938", "1951")
    add_by_form(tab, "Hull", "1950", "1950")
    expect tab.texts(css(".homes strong")) == ["Nowy Sącz", "Hull", "Leeds"]
    expect tab.texts(css(".homes small")) == ["1938–1951", "1950", "since 1951"]

    tab.click("Remove Hull, 1950")
    tab.click("Remove it")
    tab.click("Change Leeds, since 1951")
    tab.type(css("dialog input[placeholder='Still there']"), "1990")
    tab.click("Save the change")
    expect tab.texts(css(".homes small")) == ["1938–1951", "1951–1990"]

    tab.click("I volunteer to interview relatives")
    expect rosa.send(Server.lives.mine()).is_volunteer
  })
}

test "the family's places are offered, whatever accents are typed" with scenarios, test_tabs {
  play(() => {
    rosa = founder("Rosa")
    was_born(rosa, 1938)
    lived(rosa, "Kraków", 1938, 1951)
    lived(rosa, "Leeds", 1951)
    tab = rosa.open_tab("/life")
    tab.type("Place", "krako")
    expect tab.texts(css("[role=option]")) == ["Kraków"]
    tab.click(css("[role=option]"))
    expect tab.value("Place") == "Kraków"
  })
}

test "a home with impossible years is refused, with the reason" with scenarios, test_tabs {
  play(() => {
    rosa = founder("Rosa")
    was_born(rosa, 1938)
    tab = rosa.open_tab("/life")
    for (moved_in, moved_out, reason) in [
      ("1937", "1950", "You weren't born until 1938."),
      ("1950", "1949", "That's before you moved there."),
      ("1950", "2028", "2028 hasn't happened yet."),
      ("2029", "", "2029 hasn't happened yet."),
      ("52", "", "Enter a year with four digits, such as 1952."),
    ] {
      add_by_form(tab, "Leeds", moved_in, moved_out)
      expect tab.is_visible(reason)
    }

    expect rosa.send(Server.lives.mine()).homes.is_empty()
  })
}

test "a year of birth has to be possible, and no later than any home" with scenarios {
  play(() => {
    rosa = founder("Rosa")
    expect lived(rosa, "Leeds", 1950) fails e and e.message.contains("born first")
    expect was_born(rosa, 2028) fails e and e.message == "2028 hasn't happened yet."
    expect was_born(rosa, 1901) fails e and e.message.contains("over 125")
    was_born(rosa, 1938)
    lived(rosa, "Leeds", 1938)
    expect was_born(rosa, 1939) fails e and e.message.contains("lived in Leeds in 1938")
    was_born(rosa, 1937)
    expect rosa.send(Server.lives.mine()).homes.size == 1
  })
}

test "a list of homes has a limit" with scenarios {
  play(() => {
    rosa = founder("Rosa")
    was_born(rosa, 1938)
    for _ in 0..100 { lived(rosa, "Leeds", 1938) }
    expect lived(rosa, "Hull", 1950) fails e and e.message == "You can list up to 100 places."
  })
}
