import calls { Seen }
import test_tabs { css }
import server/scenarios
import ./family { founder, leaves }
import ./lewins { lewins }
import ./lives { lived, was_born }
import ./main { play }
import ./questions { asked }

test "an organizer says that two names are one place, and takes it back" with scenarios, test_tabs {
  play(() => {
    family = lewins()
    id = asked(family.maya, "Who had the bakery?", "Cracow", 1950, 1950)
    _ = asked(family.maya, "Who had the mill?", "LEEDS", 1950, 1950)
    tab = family.sam.open_tab("/places")
    expect tab.texts(css("tbody td:first-child"))
      == ["Brighton", "Cracow", "Kraków", "Leeds", "Tarnów", "Toronto"]
    expect tab.texts(css("tbody td:nth-child(3)")) == ["1", "0", "2", "4", "0", "1"]
    expect tab.texts(css("tbody td:nth-child(4)")) == ["0", "1", "2", "4", "1", "1"]

    tab.type("The other name", "Cracow")
    tab.type("The main name", "Kraków")
    tab.click("Count them as one")
    expect tab.texts(css("tbody td:nth-child(3)")) == ["1", "2", "2", "4", "0", "1"]
    expect family.maya.send(Server.questions.one(id)).residents.map(it => it.verdict)
      == [:witness(1950), :other_years]

    tab.click("Separate Cracow from Kraków")
    expect family.maya.send(Server.questions.one(id)).residents.is_empty()
  })
}

test "a place can still be linked to once nobody mentions its main name" with scenarios, test_tabs {
  play(() => {
    family = lewins()
    family.sam.send(Server.place_names.link("Toronto", "Brighton"))
    leaves(family.rosa)  // Only she had lived in Brighton.
    tab = family.sam.open_tab("/places")
    tab.type("The other name", "Tarnów")
    tab.type("The main name", "Brighton")
    tab.click("Count them as one")
    expect tab.is_visible("Separate Tarnów from Brighton")
  })
}

test "every place that's mentioned is listed under one main name" with scenarios {
  names: List<PlaceName> = ["Lviv", "Lwów", "Lemberg"]
  (main, dropped) = (each(0..3), each(0..3))
  play(() => {
    sam = founder("Sam")
    was_born(sam, 1930)
    for name in names { lived(sam, name, 1930) }
    for i, name in names {
      if i != main { sam.send(Server.place_names.link(name, names[main])) }
    }

    sam.send(Server.lives.remove_home(Seen.of(sam.send(Server.lives.mine()).homes[dropped])))
    listed = sam.send(Server.place_names.gazetteer()).places
    expect listed.filter(place => place.same_as is none).map(place => copy place.name)
      == [names[main]]
  })
}

test "only an organizer links names, and only ones that are apart" with scenarios {
  play(() => {
    family = lewins()
    linking = Server.place_names.link("Tarnów", "Kraków")
    expect not family.maya.send(Server.place_names.gazetteer()).may_link
    expect family.maya.send(linking) fails e and e.kind is :forbidden
    family.sam.send(linking)
    expect family.maya.send(Server.place_names.separate("Tarnów")) fails e and e.kind is :forbidden

    for (other, main, reason) in [
      ("Kraków", "Tarnów", "Those already count as one place."),
      ("Tarnów", "Leeds", "Tarnów is already another name for Kraków. Separate those first."),
      ("Atlantis", "Leeds", "Nobody has mentioned Atlantis."),
    ] {
      expect family.sam.send(Server.place_names.link(other, main)) fails e and e.message == reason
    }
  })
}
