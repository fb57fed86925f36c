// One answer's life, against a plain model and in races. The proofs say what can't be saved, and
// these also check that all else is.
import calls { Edit, Seen }
import tasks
import server/scenarios { Reply }
import ./access { AnswerId }
import ./answers { Stage, Wording, seen_answer }
import ./cellar { Cellar, cellar, where_to_hide }
import ./main { play }
import ./questions { Asking }
import ./state { Words }
import ./book { read_book }

type Actor = teller | interviewer | organizer

table Version | words: Words {
  cellar      | "In the celar."
  attic       | "In the attic."
}

// Those that decide say which words were on their screen.
type Act =
  | write(Version)
  | reword(Version)
  | approve(Version)
  | keep_old_words(Version)
  | request_change(Version)
  | make_private
  | discard(Version)

type Steps = List<(Actor, Act)> where it.size <= 12

data Model {
  version: Version,
  stage: Stage = :awaiting_approval,
  in_book: Version? = none,
  was_approved: Bool = false,
}

// Returns whether NOTES.md allows the step.
fn follow(edit saved: Model?, actor: Actor, act: Act) -> Bool {
  edit answer = saved else {
    :write(version) = act else return false
    if actor == :interviewer { saved = Model { version } }
    return actor == :interviewer
  }

  match (actor, act) {
    (:interviewer, :reword(version)) if answer.in_book is not none => {
      answer.version = version
      answer.stage = if answer.in_book == version { :approved } else { :edit_waiting }
    }
    (:teller | :interviewer, :reword(version)) => if version != answer.version {
      answer = Model { version, was_approved: answer.was_approved }
    }
    (:teller, :approve(seen)) if seen == answer.version => answer = Model {
      version: seen,
      stage: :approved,
      in_book: seen,
      was_approved: true,
    }
    (:teller, :keep_old_words(seen))
        if seen == answer.version and answer.stage == :edit_waiting => {
      answer.version = answer.in_book else panic("an edit only waits beside a story")
      answer.stage = :approved
    }
    (:teller, :request_change(seen)) if seen == answer.version => answer = Model {
      ..answer,
      stage: :change_requested("Who?"),
      in_book: none,
    }
    (:teller, :make_private) => answer = Model { ..answer, stage: :kept_private, in_book: none }
    (:teller, :discard(seen)) if seen == answer.version => saved = none
    (:interviewer, :discard(seen)) if seen == answer.version and not answer.was_approved =>
      saved = none
    else => return false
  }

  true
}

fn Cellar.showing(self, id: AnswerId, version: Version) -> Seen<Wording> {
  revision = @rosa.send(Server.answers.mine()).first()?.wording.revision else 0
  Seen.of(Wording { id, asking: where_to_hide, words: version.words, revision })
}

// Returns the reply's status.
fn Cellar.send(self, actor: Actor, act: Act, saved: Version) -> Int {
  caller = match actor {
    :teller => @rosa
    :interviewer => @interviewer
    :organizer => @sam
  }

  id = @answer_id()
  reply = match act {
    :write(it) => caller.post_call(Server.answers.write(id.teller_id, id.question_id, it.words))
    :reword(it) => caller.post_call(Server.answers.revise(id, Edit.of(saved.words, it.words)))
    :approve(it) => caller.post_call(Server.answers.approve(@showing(id, it)))
    :keep_old_words(it) => caller.post_call(Server.answers.keep_old_words(@showing(id, it)))
    :request_change(it) => caller.post_call(Server.answers.request_change(@showing(id, it), "Who?"))
    :make_private => caller.post_call(Server.answers.make_private(id))
    :discard(it) => caller.post_call(Server.answers.discard(@showing(id, it)))
  }

  reply.status()
}

test "an answer and the book agree with a plain model" (steps: Steps) with scenarios {
  set_time_limit(2m)
  compare_with_model(steps)
}

const edit_waits: List<(Actor, Act)> = [
  (:teller, :approve(:cellar)), (:interviewer, :reword(:attic)),
]

test "they agree from the moment that an edit waits" (steps: Steps) with scenarios {
  set_time_limit(2m)
  compare_with_model(edit_waits + steps)
}

test "they agree on each thing that anyone can do while an edit waits" with scenarios {
  set_time_limit(2m)
  (actor, it) = (each(Actor.teller, :interviewer, :organizer), each(Version.cellar, :attic))
  act = each(
    Act.reword(it),
    :approve(it),
    :keep_old_words(it),
    :request_change(it),
    :make_private,
    :discard(it),
  )
  compare_with_model(edit_waits + [(actor, act), (:interviewer, :reword(:cellar))])
}

test "an interviewer can't delete an answer once it's out of the book, or edited" with scenarios {
  removal: (Actor, Act) = each((:teller, :make_private), (:interviewer, :reword(:attic)))
  compare_with_model([
    (:teller, :approve(:cellar)),
    removal,
    (:interviewer, :discard(:cellar)),
    (:interviewer, :discard(:attic)),
  ])
}

fn compare_with_model(steps: [(Actor, Act)]) {
  play(() => {
    family = cellar(:maya)
    var model: Model? = Model { version: :cellar }
    var old_screens = List<Wording>()
    for (actor, act) in steps {
      screen = family.rosa.send(Server.answers.mine()).first().map(it => copy it.wording)
      changes_nothing = act is :reword(version) and model?.version == version
      status = family.send(actor, act, model?.version else :cellar)
      is_allowed = follow(edit model, actor, act)
      expect status / 100 == if is_allowed { 2 } else { 4 }

      // Once anything has been done to the answer, no screen from before that can ever decide.
      if is_allowed and not changes_nothing {
        if screen is some(wording) { old_screens.push(wording) }
        for wording in old_screens {
          for decision in Decision.all { expect family.decide(decision, wording) / 100 == 4 }
        }
      }

      for party in [copy family.rosa, copy family.interviewer] {
        own = party.send(Server.answers.mine())
        expect own.first().map(it => (copy it.wording.words, copy it.stage))
          == model.map(it => (copy it.version.words, copy it.stage))
      }

      expect read_book(family.sam)
        == if model?.in_book is some(version) {
          ["Where did you hide? Rosa to Maya: {version.words}"]
        } else {
          []
        }
    }
  })
}

// Each of these leaves the words as they were.
const detours: List<List<Act>> = [
  [],
  [:make_private],
  [:request_change(:cellar)],
  [:approve(:cellar)],
  [:approve(:cellar), :make_private],
  [:reword(:attic), :reword(:cellar)],
  [:discard(:cellar), :write(:cellar)],
  [:discard(:cellar), :write(:cellar), :make_private],
  [:discard(:cellar), :write(:cellar), :discard(:cellar), :write(:cellar)],
]

test "a decision that's held up only counts if nothing was done to the answer meanwhile"
    with scenarios {
  set_time_limit(2m)
  (before, meanwhile) = (each(0..2), each(0..detours.size))
  play(() => {
    family = cellar(:maya)
    family.take_detour(detours[before])
    shown = answers.first_answer(family.rosa).wording
    family.take_detour(detours[meanwhile])
    status = family.decide(each(Decision.approve, :request_change, :discard), shown)
    expect status / 100 == if detours[meanwhile].is_empty() { 2 } else { 4 }
  })
}

type Decision = approve | keep_old_words | request_change | discard

// Has the teller decide from a screen that showed `wording`, and returns the reply's status.
fn Cellar.decide(self, decision: Decision, wording: Wording) -> Int {
  seen = Seen.of(wording)
  reply = match decision {
    :approve => @rosa.post_call(Server.answers.approve(seen))
    :keep_old_words => @rosa.post_call(Server.answers.keep_old_words(seen))
    :request_change => @rosa.post_call(Server.answers.request_change(seen, "Who?"))
    :discard => @rosa.post_call(Server.answers.discard(seen))
  }

  reply.status()
}

fn Cellar.take_detour(self, acts: [Act]) {
  var saved = Version.cellar
  for act in acts {
    expect @send(if act is :write(_) { :interviewer } else { :teller }, act, saved) / 100 == 2
    if act is :reword(version) { saved = version }
  }
}

// Sends the approval and a rival call at once, with the approval `head_start` ahead or behind.
// Returns whether each was accepted.
fn race(family: Cellar, head_start: Duration, rival: fn() -> Reply) -> (Bool, Bool) {
  seen = seen_answer(family.rosa)
  (approval, other) = tasks.all(
    () => {
      _ = tasks.sleep(50ms - head_start)
      family.rosa.post_call(Server.answers.approve(seen))
    },
    () => {
      _ = tasks.sleep(50ms)
      rival()
    },
  )

  expect approval.status() < 500 and other.status() < 500
  is_approved = approval.status() < 300

  // Each simulated step takes 2 ms, so a shorter lead may be lost.
  expect -2ms < head_start < 2ms or is_approved == (head_start > 0ms)
  (is_approved, other.status() < 300)
}

test "of an approval and a change to its question, or a delete, just one is saved" with scenarios {
  (head_start, is_delete) = (each(-20ms, -1ms, 0ms, 1ms, 20ms), each(false, true))
  play(() => {
    family = cellar(:maya)
    Cellar { sam, interviewer, question_id, .. } = family
    seen = seen_answer(interviewer)
    change = Edit.of(where_to_hide, Asking { ..where_to_hide, text: "Where was the money?" })
    (is_approved, rival_won) = race(family, head_start, () => if is_delete {
      interviewer.post_call(Server.answers.discard(seen))
    } else {
      sam.post_call(Server.questions.change(question_id, change))
    })

    expect is_approved != rival_won
    expect read_book(sam)
      == if is_approved { ["Where did you hide? Rosa to Maya: In the celar."] } else { [] }
  })
}

test "an edit's words stay out of the book, whether or not it beats the approval" with scenarios {
  head_start = each(-20ms, -1ms, 0ms, 1ms, 20ms)
  play(() => {
    family = cellar(:maya)
    editing = Server.answers.revise(family.answer_id(), Edit.of("In the celar.", "In the attic."))
    (is_approved, is_edited) = race(family, head_start, () => family.interviewer.post_call(editing))
    expect is_edited
    expect read_book(family.sam)
      == if is_approved { ["Where did you hide? Rosa to Maya: In the celar."] } else { [] }
  })
}
