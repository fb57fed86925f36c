import test_tabs { BrowserTab, css }
import server/scenarios { TestClient, kill, start }
import ./family { founder, id_of, let_in }
import ./krakow { Krakow, krakow }
import ./lewins { lewins }
import ./lives { lived, was_born }
import ./main { play }

// Posts a question, and returns its id.
pub fn asked(
  author: TestClient,
  text: QuestionText,
  place: PlaceName,
  first_year: Year,
  last_year: Year,
  background: Background = "",
) -> Text {
  author.send(Server.questions.ask(Asking { text, background, place, first_year, last_year }))
}

pub fn saved_asking(reader: TestClient, id: Str) -> Asking {
  copy reader.send(Server.questions.one(id)).asking
}

// Saves what `changed` makes of the question as it now stands, and returns that.
pub fn change_question(editor: TestClient, id: Str, changed: fn(Asking) -> Asking) -> Asking {
  saved = saved_asking(editor, id)
  editor.send(Server.questions.change(id, Edit.of(saved, changed(saved))))
}

pub fn reword_question(editor: TestClient, id: Str, text: QuestionText) {
  _ = change_question(editor, id, saved => Asking { ..saved, text })
}

fn witnesses(person: TestClient) -> List<List<Text>> {
  person.send(Server.questions.list()).map(question => copy question.witnesses)
}

test "each question lists those who were there and old enough, newest first" with scenarios {
  play(() => {
    expect witnesses(lewins().maya)
      == [[], ["Ida"], ["Leo", "Ida"], ["Rosa", "Leo", "Ida"], ["Rosa"], ["Rosa", "Leo"], ["Rosa"]]
  })
}

test "the witnesses follow a change to a life or to the question" with scenarios {
  play(() => {
    sam = founder("Sam")
    rosa = let_in(sam, "Rosa")
    id = asked(sam, "Who had the shop?", "Hull", 1944, 1945)
    was_born(rosa, 1941)
    lived(rosa, "Hull", 1941, 1950)
    expect witnesses(sam) == [[]]
    was_born(rosa, 1940)
    expect witnesses(sam) == [["Rosa"]]

    _ = change_question(sam, id, saved => Asking { ..saved, last_year: none })
    expect witnesses(sam) == [[]]
  })
}

test "someone who gives no last year for two homes still lives in both" with scenarios, test_tabs {
  play(() => {
    sam = krakow().sam
    zofia = let_in(sam, "Zofia")
    was_born(zofia, 1930)
    lived(zofia, "Leeds", 1948)
    lived(zofia, "Tarnów", 1930)
    _ = asked(sam, "The shop?", "Leeds", 1990, 1990)
    _ = asked(sam, "The farm?", "Tarnów", 1990, 1990)
    expect witnesses(sam)[..2] == [["Zofia"], ["Zofia"]]
    expect sam.open_tab("/visits/{id_of(zofia)}").is_visible("Born in 1930 · Lives in Leeds")
  })
}

test "a question's years have to be in order, and to have begun" with scenarios {
  play(() => {
    sam = founder("Sam")
    expect asked(sam, "Why?", "Hull", 1950, 1949) fails e
      and e.message == "That's before the first year."
    expect asked(sam, "Why?", "Hull", 2027, 2028) fails e
      and e.message == "2028 hasn't happened yet."
    _ = asked(sam, "Why?", "Hull", 2027, 2027)
  })
}

test "only its author or an organizer changes a question" with scenarios {
  play(() => {
    sam = founder("Sam")
    (maya, rosa, pat) = (let_in(sam, "Maya"), let_in(sam, "Rosa"), founder("Pat", "The Parks"))
    id = asked(maya, "Why?", "Hull", 1950, 1951)
    asking = saved_asking(sam, id)
    rewording = Server.questions.change(id, Edit.of(asking, Asking { ..asking, text: "How?" }))

    expect not rosa.send(Server.questions.one(id)).may_change
    expect rosa.send(rewording) fails e and e.kind is :forbidden
    expect rosa.send(Server.questions.set_aside(id, true)) fails e and e.kind is :forbidden
    expect pat.send(rewording) fails e and e.kind is :not_found

    maya.send(Server.questions.set_aside(id, true))
    expect sam.send(rewording).text == "How?"
    expect maya.send(rewording) fails e and e.kind is :invalid
    expect rosa.send(Server.questions.one(id)).status == :set_aside
  })
}

test "a question is posted once, even if it's sent again after a restart" with scenarios {
  play(() => {
    sam = founder("Sam")
    same_call = sam.with_header("idempotency-key", "k1")
    _ = asked(same_call, "Why?", "Hull", 1950, 1951)
    kill()
    start([])
    _ = asked(same_call, "Why?", "Hull", 1950, 1951)
    expect sam.send(Server.questions.list()).size == 1
  })
}

// ## Through the page

test "a question is asked, edited, set aside and reopened" with scenarios, test_tabs {
  play(() => {
    tab = founder("Sam").open_tab("/questions")
    expect tab.has_text(css(".empty"), "Think of a story")
    tab.click("Ask a question")
    tab.type("What do you want to know?", "Who had the shop?")
    tab.type("Where it happened", "Hull")
    tab.type("From", "1950")
    tab.click("Post the question")
    expect tab.is_visible("Hull, 1950") and tab.has_text(css(".alert"), "Nobody in the family")

    tab.click("Edit")
    tab.type("To", "1953")
    tab.click("Save")
    expect tab.is_visible("Hull, 1950–1953")
    tab.click("Set aside")
    tab.click("Questions")
    expect tab.is_visible("Unanswered (0)")
    tab.click("Set aside (1)")
    tab.click("Who had the shop?")
    tab.click("Reopen")
    expect tab.texts(css(".badge")) == ["Unanswered"]
  })
}

test "an unsaved rewording stays with its own question, until it's cancelled"
    with scenarios, test_tabs {
  play(() => {
    Krakow { sam, piano, leaving, .. } = krakow()
    tab = sam.open_tab("/questions/{piano}")
    tab.click("Edit")
    tab.type("What do you want to know?", "Who had the piano?")
    tab.visit("/questions/{leaving}")
    expect_in_editor(tab, "The leaving?")
    tab.visit("/questions/{piano}")
    expect_in_editor(tab, "Who had the piano?")
    expect_in_editor(tab, "The piano?")
  })
}

// Opens the question's editor, and cancels it.
fn expect_in_editor(tab: BrowserTab, text: Str) {
  tab.click("Edit")
  expect tab.value("What do you want to know?") == text
  tab.click("Cancel")
}

test "the list names each question's witnesses, and can be searched" with scenarios, test_tabs {
  play(() => {
    tab = lewins().maya.open_tab("/questions")
    expect tab.is_visible("Unanswered (7)")
    expect tab.texts(css(".witnesses"))[..4] == [
      "No witness yet",
      "Ida could have seen it",
      "Leo and Ida could have seen it",
      "Rosa, Leo and Ida could have seen it",
    ]

    tab.type("Search", "krakow")
    expect tab.is_visible("Unanswered (2)")
    expect tab.texts(css(".cards h2"))
      == ["Why did the family leave?", "What happened to the piano?"]
  })
}

test "a question says why each resident is or isn't a witness" with scenarios, test_tabs {
  play(() => {
    family = lewins()
    tab = family.maya.open_tab("/questions/{family.asked.lodger}")
    expect tab.texts(css(".lifeline strong")) == ["Rosa", "Leo", "Ida", "Sam"]
    expect tab.texts(css(".witness strong")) == ["Rosa"]
    expect tab.texts(css(".lifeline small")) == [
      "There in 1950, aged 14",
      "Only there since 1957",
      "Too young, born in 1949",
      "Only there since 1998",
    ]
    expect not tab.is_visible("Edit")
  })
}

// Returns where a span of a chart starts, and how wide it is.
pub fn placement(tab: BrowserTab, selector: Str) -> Text {
  tab.attribute(css(selector), "style") else ""
}

test "a question's chart puts each stay at its years" with scenarios, test_tabs {
  play(() => {
    sam = founder("Sam")
    was_born(sam, 1946)
    lived(sam, "Hull", 1947, 1956)

    // The chart runs from 1940 through 1964, so each year is 4% of it.
    tab = sam.open_tab("/questions/{asked(sam, "Who had the shop?", "Hull", 1950, 1954)}")
    expect tab.texts(css(".axis span")) == ["1940", "1945", "1950", "1955", "1960"]
    expect placement(tab, ".axis span:nth-child(3)") == "left: 40%;"
    expect placement(tab, ".track .asked-years") == "left: 40%; width: 20%;"
    expect placement(tab, ".track .stay") == "left: 28%; width: 40%;"
    expect placement(tab, ".track .infancy") == "left: 24%; width: 20%;"
    expect tab.is_visible("There in 1951, aged 5")
  })
}
