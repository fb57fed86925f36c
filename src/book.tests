import test_tabs { css, wait }
import server/scenarios { TestClient }
import ./account { joined }
import ./answers { after_the_interview, approve_first, reword }
import ./family { admit, id_of }
import ./krakow { Krakow, krakow }
import ./lewins { lewins }
import ./lives { lived, was_born }
import ./main { play }
import ./questions { asked }
import ./state { Words }
import ./visits { plan_visit, seen_plan }

// Each story in the book, as in "The piano? Rosa to Maya: Sold for flour."
pub fn read_book(reader: TestClient) -> List<Text> {
  reader.send(Server.book.chapters()).flat_map(chapter => {
    chapter.quotes.map(it => "{chapter.asking.text} {it.teller} to {it.interviewer}: {it.words}")
  })
}

fn tell(interviewer: TestClient, teller: TestClient, question_id: Str, words: Words) {
  interviewer.send(Server.answers.write(id_of(teller), question_id, words))
  approve_first(teller)
}

test "the book has just the approved answers, in the order of events" with scenarios, test_tabs {
  play(() => {
    family = after_the_interview()
    approve_first(family.rosa)
    plan_visit(family.sam, family.leo)
    tell(family.sam, family.leo, family.asked.wedding, "Uncle Max sang.")
    tell(family.maya, family.rosa, family.asked.wedding, "Nobody sang.")
    tell(
      family.sam,
      family.leo,
      asked(family.sam, "And the dog?", "Kraków", 1946, 1946),
      "It ran off.",
    )
    family.maya.send(Server.answers.write(id_of(family.rosa), family.asked.lodger, "A secret."))

    tab = family.ida.open_tab("/book")
    expect tab.is_visible("4 answers, in words that their tellers approved.")
    expect tab.texts(css(".when strong")) == ["1943–1945", "1946", "1961"]
    expect tab.texts(css(".words"))
      == ["Papa sold it.", "It ran off.", "Uncle Max sang.", "Nobody sang."]
    expect tab.texts(css("figcaption"))[2..]
      == ["Leo, to Sam. Approved March 1, 2027.", "Rosa, to Maya. Approved March 1, 2027."]

    tab.click("Who sang at Grandma's wedding?")
    expect tab.texts(css(".words")) == ["Uncle Max sang.", "Nobody sang."]
    tab.click("Questions")
    expect tab.is_visible("Unanswered (5)")
    tab.click("Answered (3)")
    expect tab.texts(css(".witnesses")) == ["Told by Leo", "Told by Leo and Rosa", "Told by Rosa"]
    tab.click("Home")
    expect tab.texts(css(".tally dd")) == ["3", "5", "0", "1"]
  })
}

test "chapters go by their first year, and then by their last" with scenarios, test_tabs {
  play(() => {
    Krakow { sam, maya, ida, leaving, .. } = krakow()
    school = asked(sam, "The school?", "Kraków", 1947, 1947)
    shop = asked(sam, "The shop?", "Kraków", 1946, 1950)
    plan_visit(maya, ida)
    for question_id in [leaving, school, shop] { tell(maya, ida, question_id, "Yes.") }
    expect sam.open_tab("/book").texts(css(".when strong")) == ["1946–1950", "1947", "1947–1948"]
  })
}

test "a teller's edit takes an answer out of a book that's open" with scenarios, test_tabs {
  play(() => {
    family = after_the_interview()
    tab = family.ida.open_tab("/book")
    expect tab.is_visible("The book begins when a relative approves their first answer.")
    approve_first(family.rosa)
    wait(5s)
    expect tab.texts(css(".words")) == ["Papa sold it."]
    reword(family.rosa, "Mama sold it.")
    wait(5s)
    expect not tab.screen().contains("sold it")
  })
}

test "someone who told two interviewers is named once" with scenarios, test_tabs {
  play(() => {
    family = after_the_interview()
    approve_first(family.rosa)
    family.rosa.send(Server.visits.end(seen_plan(family.rosa)))
    plan_visit(family.sam, family.rosa)
    tell(family.sam, family.rosa, family.asked.piano, "It went for bread.")
    expect family.leo.open_tab("/questions?show=answered").texts(css(".witnesses"))
      == ["Told by Rosa"]
  })
}

test "a question names each of its tellers once, even if two share a name" with scenarios {
  counts = [each(0..3), each(0..3)]
  play(() => {
    family = lewins()
    namesake = joined("Rosa", mailbox: "young-rosa")
    admit(family.sam, namesake)
    was_born(namesake, 1937)
    lived(namesake, "Kraków", 1937)

    for i, teller in [copy family.rosa, namesake] {
      for interviewer in [copy family.sam, copy family.maya][..counts[i]] {
        plan_visit(interviewer, teller)
        tell(interviewer, teller, family.asked.piano, "It was sold.")
        teller.send(Server.visits.end(seen_plan(teller)))
      }
    }

    expect family.leo.send(Server.questions.list()).flat_map(question => copy question.told_by)
      == List.filled(counts.count(it => it > 0), Text("Rosa"))
  })
}
