// The example in README.md, step by step. Change the two together.
import test_tabs { css, open_tab, wait }
import server/scenarios
import ./account { join_by_form }
import ./lives { add_by_form }
import ./main { play }
import ./overview { suggested_names }

test "README.md's example leads to a suggested visit, and a story in the book"
    with scenarios, test_tabs {
  set_time_limit(2m)
  play(() => {
    sam = open_tab("/")
    join_by_form(sam, "Sam")
    sam.type("Family name", "The Lewins")
    sam.click("Start our family")
    sam.click("Ask a question")
    sam.type("What do you want to know?", "Why did the family leave?")
    sam.type("Where it happened", "Kraków")
    sam.type("From", "1947")
    sam.type("To", "1948")
    sam.click("Post the question")
    sam.click("My life")
    sam.click("I volunteer to interview relatives")
    sam.click("Family")

    link = sam.value("Invitation link")
    ida = open_tab("/join/{link.cut_last('/').1 else panic("it's an address")}", browser: "Ida's")
    join_by_form(ida, "Ida")
    ida.click("Ask to join")
    wait(5s)
    sam.click("Let Ida in")
    wait(5s)
    ida.click("My life")
    ida.type("Year of birth", "1941")
    ida.click("Save")
    add_by_form(ida, "Kraków", "1941", "1957")

    sam.click("Home")
    expect suggested_names(sam) == ["Ida"]
    expect sam.texts(css(".coverage")) == ["Could answer 1 of 1 unanswered question"]
    sam.click("Plan a visit to Ida")
    sam.click("I'll make this visit")
    sam.type("What Ida said", "We left by night.")
    sam.click("Save for Ida to approve")

    ida.click(css("nav a[href='/answers']"))
    ida.click("Approve and share")
    for tab in [sam, ida] {
      tab.click("Book")
      expect tab.texts(css("h2, .words")) == ["Why did the family leave?", "We left by night."]
    }
  })
}
