import calls { Seen }
import tasks
import test_tabs { BrowserTab, css, wait }
import server/scenarios { TestClient }
import ./family { asking, founder, id_of }
import ./lewins { lewins }
import ./main { play }
import ./questions { Asking, asked, change_question }
import ./state { Background }
import ./visits { plan_visit }
import ./lives { Cue }

// Each visit that's suggested to this relative, as in "Rosa: The piano? The leaving?".
pub fn suggested(person: TestClient) -> List<Text> {
  today = person.send(Server.overview.today()) else panic("they're in the family")
  today.suggestions.map(visit => {
    "{visit.teller.name}: {visit.covers.map(it => Text(it.asking.text)).join(" ")}"
  })
}

// The names on the first screen, in the order that it suggests visiting them.
pub fn suggested_names(tab: BrowserTab) -> List<Text> { tab.texts(css("article h2")) }

test "the best visit comes first, and later ones cover what's left" with scenarios, test_tabs {
  play(() => {
    tab = lewins().maya.open_tab("/")

    // Leo and Ida could each answer three, but after Rosa, Ida adds two and Leo only one.
    expect suggested_names(tab) == ["Rosa", "Ida"]
    expect tab.texts(css(".coverage")) == ["Could answer 4 of 7 unanswered questions"]
    expect tab.is_visible("Grandma's older sister · Born in 1936 · Lives in Brighton")
    expect tab.texts(css(".best-visit li a")) == [
      "What happened to the piano?",
      "Why did the family leave?",
      "Who was the lodger in the attic?",
      "Who sang at Grandma's wedding?",
    ]
    expect tab.is_visible("After that, 2 more")
    expect tab.texts(css(".later-visit li a"))
      == ["Why did the shop close?", "Who kept Grandpa's letters?"]
    expect tab.texts(css(".tally dd")) == ["0", "7", "0", "1"]
    expect not tab.is_visible("Fill in my life")  // Maya has no homes, but has volunteered.
  })
}

test "a question that's set aside isn't counted, and a tie goes to the eldest"
    with scenarios, test_tabs {
  play(() => {
    family = lewins()
    family.sam.send(Server.questions.set_aside(family.asked.piano, true))
    tab = family.maya.open_tab("/")
    expect suggested_names(tab) == ["Rosa", "Ida"] and tab.is_visible("3 of 6")

    family.sam.send(Server.questions.set_aside(family.asked.lodger, true))
    wait(5s)
    expect suggested_names(tab) == ["Leo", "Ida"] and tab.is_visible("3 of 5")
  })
}

test "a long list of questions is cut short, with a count of the rest" with scenarios, test_tabs {
  play(() => {
    family = lewins()
    for number in 1..=4 {
      _ = asked(family.sam, "Number {number}?", "Brighton", 1970, 1970)
    }

    tab = family.maya.open_tab("/")
    expect tab.is_visible("8 of 11") and tab.count(css(".best-visit li a")) == 6
    expect tab.is_visible("and 2 more")
  })
}

test "a new family is told what to do next" with scenarios, test_tabs {
  play(() => {
    sam = founder("Sam")
    tab = sam.open_tab("/")
    expect tab.is_visible("What have you always wondered?") and tab.is_visible("Fill in my life")
    _ = asked(sam, "Who had the shop?", "Hull", 1950, 1950)
    _ = asking(sam, "Will")
    wait(5s)
    expect tab.is_visible("There's nobody to ask yet")
    expect tab.is_visible("1 person is asking to join.")
    tab.click("pencil someone in")
    expect tab.texts(css("h1")) == ["Pencil someone in"]
  })
}

test "a volunteer plans the suggested visit, moves it and ends it" with scenarios, test_tabs {
  play(() => {
    family = lewins()
    plan_visit(family.sam, family.leo)
    plan_visit(family.sam, family.ida, "2027-03-20")
    tab = family.maya.open_tab("/")
    tab.click("Plan a visit to Rosa")
    expect tab.texts(css(".age")) == ["Aged 7", "Aged 11", "Aged 14", "Aged 25"]
    tab.click("I'll make this visit")
    tab.type("Day", "2027-02-01")
    tab.click("Set the day")
    expect tab.is_visible("That day has already passed.")
    tab.type("Day", "2027-04-02")
    tab.click("Set the day")

    rosas_tab = family.rosa.open_tab("/")
    expect rosas_tab.texts(css(".planned a"))
      == ["Sam is visiting Ida", "Maya is visiting Rosa", "Sam is visiting Leo"]
    expect rosas_tab.texts(css(".planned small"))
      == ["On March 20, 2027", "On April 2, 2027", "No day yet"]

    tab.click("End the visit")
    tab.click("End it")
    expect tab.is_visible("Plan a visit to Rosa")
  })
}

test "a volunteer who is beaten to a visit is told who is going" with scenarios, test_tabs {
  play(() => {
    family = lewins()
    tab = family.maya.open_tab("/visits/{id_of(family.rosa)}")
    tab.set_network(:late_request(1s))
    tasks.all(() => tab.click("I'll make this visit"), () => plan_visit(family.sam, family.rosa))
    wait(5s)
    expect tab.screen().contains("Sam is already planning to visit them.")
  })
}

test "what a witness doesn't remember stops counting, until it's reworded"
    with scenarios, test_tabs {
  play(() => {
    family = lewins()
    (rosa, home) = (family.rosa.open_tab("/life"), family.maya.open_tab("/"))
    rosa.click("Questions that you could answer")
    rosa.click(css(".prompt:first-child button", text: "I don't remember this"))
    wait(5s)
    expect home.is_visible("3 of 7") and home.texts(css(".tally dd")) == ["0", "7", "0", "2"]
    rosa.click("What happened to the piano?")
    expect rosa.is_visible("There in 1943, but doesn't remember")

    background: Background = "It was a black Bechstein."
    reworded =
      change_question(family.sam, family.asked.piano, saved => Asking { ..saved, background })
    wait(5s)
    expect home.is_visible("4 of 7")

    seen = Seen.of(Cue { question_id: family.asked.piano, asking: reworded })
    family.rosa.send(Server.lives.set_forgotten(seen, true))
    family.rosa.send(Server.lives.set_forgotten(seen, false))
    wait(5s)
    expect home.is_visible("4 of 7")
  })
}

test "someone who can't have visits isn't suggested, or visited" with scenarios, test_tabs {
  play(() => {
    family = lewins()
    stopping = Server.visits.set_takes_visits(id_of(family.rosa), false)
    expect family.maya.send(stopping) fails e and e.kind is :forbidden

    sam = family.sam.open_tab("/family")
    sam.click("Manage Rosa")
    sam.click("Can't have visits")
    sam.click("Home")
    expect suggested_names(sam) == ["Leo", "Ida"]
      and sam.texts(css(".tally dd")) == ["0", "7", "0", "3"]
    expect plan_visit(family.sam, family.rosa) fails e
      and e.message == "They aren't able to have visits."

    family.rosa.open_tab("/life").click("I'm happy to be interviewed")
    wait(5s)
    expect suggested_names(sam) == ["Rosa", "Ida"]
  })
}
