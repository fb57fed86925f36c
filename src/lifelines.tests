import test_tabs { css }
import server/scenarios
import ./answers
import ./family { founder, id_of }
import ./lewins { lewins }
import ./lives { lived, was_born }
import ./main { play }
import ./questions { placement }
import ./place_names

test "the chart has everyone's homes, eldest first, with a color for each place"
    with scenarios, test_tabs {
  play(() => {
    family = lewins()
    tab = family.maya.open_tab("/family")
    expect tab.texts(css(".lifeline strong")) == ["Rosa", "Leo", "Ida", "Sam"]
    expect tab.texts(css(".stay"))
      == ["Kraków", "Leeds", "Brighton", "Kraków", "Leeds", "Leeds", "Toronto", "Leeds"]
    expect tab.texts(css(".place-1")) == ["Leeds", "Leeds", "Leeds", "Leeds"]
    expect tab.count(css(".people .badge", text: "Volunteer")) == 2

    family.sam.send(Server.place_names.link("Brighton", "Leeds"))
    tab.reload()
    expect tab.texts(css(".place-1")) == ["Leeds", "Brighton", "Leeds", "Leeds", "Leeds"]
  })
}

test "the chart runs from the eldest's decade to this year" with scenarios, test_tabs {
  play(() => {
    sam = founder("Sam")
    tab = sam.open_tab("/family")
    expect tab.count(css(".timeline")) == 0

    // The chart runs from 2020 through 2027, so each year is 12.5% of it.
    was_born(sam, 2021)
    lived(sam, "York", 2024)
    lived(sam, "Hull", 2021, 2022)
    tab.reload()
    expect placement(tab, "[title='Hull, 2021–2022']") == "left: 12.5%; width: 25%;"
    expect placement(tab, "[title='York, since 2024']") == "left: 50%; width: 50%;"
  })
}

test "the years of each home can be read without a mouse" with scenarios, test_tabs {
  play(() => {
    tab = lewins().maya.open_tab("/family")
    tab.press_in(css("summary"), "enter")
    expect tab.texts(css("details li"))[..4]
      == ["Kraków, 1936–1948", "Leeds, 1948–1962", "Brighton, since 1962", "Kraków, 1941–1957"]
  })
}

test "no screen keeps anything for a mouse to hover over" with scenarios, test_tabs {
  play(() => {
    family = answers.after_the_interview()
    answers.approve_first(family.rosa)
    tab = family.rosa.open_tab("/")
    own_screens: List<Text> = ["/questions/{family.asked.piano}", "/visits/{id_of(family.rosa)}"]
    for path in own_screens
        + ["/", "/questions", "/ask", "/answers", "/book", "/family", "/places", "/life"] {
      tab.visit(path)
      if tab.count(css("summary")) > 0 { tab.press_in(css("summary"), "enter") }
      shown = Set.of(tab.texts(css("li"))).into_list()
      explained = shown.sum(text => tab.count(css("[title=\"{text}\"]")))
      expect explained == tab.count(css("[title]"))
    }
  })
}
