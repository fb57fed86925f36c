import server/scenarios { TestClient, kill, start }
import ./family { founder, let_in }
import ./lewins { asked, lewins }
import ./lives { lived, was_born }
import ./main { play }

fn witnesses(person: TestClient) -> List<List<Text>> {
  person.send(Server.questions.list()).map(question => copy question.witnesses)
}

test "each question lists those who were there and old enough, newest first" with scenarios {
  play(() => {
    expect witnesses(lewins().maya)
      == [[], ["Ida"], ["Leo", "Ida"], ["Rosa", "Leo", "Ida"], ["Rosa"], ["Rosa", "Leo"], ["Rosa"]]
  })
}

test "the witnesses follow a change to a life or to the question" with scenarios {
  play(() => {
    sam = founder("Sam")
    rosa = let_in(sam, "Rosa")
    id = asked(sam, "Who had the shop?", "Hull", 1944, 1945)
    was_born(rosa, 1941)
    lived(rosa, "Hull", 1941, 1950)
    expect witnesses(sam) == [[]]
    was_born(rosa, 1940)
    expect witnesses(sam) == [["Rosa"]]

    asking = sam.send(Server.questions.one(id)).asking
    _ = sam.send(Server.questions.change(id, Edit.of(asking, Asking { ..asking, last_year: none })))
    expect witnesses(sam) == [[]]
  })
}

test "a question's years have to be in order, and to have begun" with scenarios {
  play(() => {
    sam = founder("Sam")
    expect asked(sam, "Why?", "Hull", 1950, 1949) fails e
      and e.message == "That's before the first year."
    expect asked(sam, "Why?", "Hull", 2027, 2028) fails e
      and e.message == "2028 hasn't happened yet."
    _ = asked(sam, "Why?", "Hull", 2027, 2027)
  })
}

test "only its author or an organizer changes a question" with scenarios {
  play(() => {
    sam = founder("Sam")
    (maya, rosa, pat) = (let_in(sam, "Maya"), let_in(sam, "Rosa"), founder("Pat", "The Parks"))
    id = asked(maya, "Why?", "Hull", 1950, 1951)
    asking = sam.send(Server.questions.one(id)).asking
    rewording = Server.questions.change(id, Edit.of(asking, Asking { ..asking, text: "How?" }))

    expect not rosa.send(Server.questions.one(id)).may_change
    expect rosa.send(rewording) fails e and e.kind is :forbidden
    expect rosa.send(Server.questions.set_aside(id, true)) fails e and e.kind is :forbidden
    expect pat.send(rewording) fails e and e.kind is :not_found

    maya.send(Server.questions.set_aside(id, true))
    expect sam.send(rewording).text == "How?"
    expect maya.send(rewording) fails e and e.kind is :invalid
    expect rosa.send(Server.questions.one(id)).status == :set_aside
  })
}

test "a question is posted once, even if it's sent again after a restart" with scenarios {
  play(() => {
    sam = founder("Sam")
    same_call = sam.with_header("idempotency-key", "k1")
    _ = asked(same_call, "Why?", "Hull", 1950, 1951)
    kill()
    start([])
    _ = asked(same_call, "Why?", "Hull", 1950, 1951)
    expect sam.send(Server.questions.list()).size == 1
  })
}
