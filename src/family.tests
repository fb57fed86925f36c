import test_tabs { css, open_tab }
import server/scenarios
import ./account { join_by_form, joined }
import ./main { play }

test "a newcomer starts a family, and is its organizer" with scenarios, test_tabs {
  play(() => {
    tab = open_tab("/")
    join_by_form(tab, "Sam")
    tab.type("Family name", "The Lewins")
    tab.click("Start our family")
    expect tab.texts(css("h1")) == ["The Lewins"]
  })
}

test "nobody is in two families at once" with scenarios {
  play(() => {
    sam = joined("Sam")
    sam.send(Server.family.start("The Lewins"))
    expect sam.send(Server.family.me()).standing == :organizer
    expect sam.send(Server.family.start("The Parks")) fails e
      and e.message == "You're already with The Lewins. Leave that family first."
  })
}
