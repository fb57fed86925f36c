// The family book: every answer that its teller has approved.
import server/backend { User }
import ./access
import ./account
import ./circle { Circle }
import ./questions { Asking }
import ./state { State }

pub data Entry { teller: Text, interviewer: Text, words: Text, approved_at: Moment }

pub data Chapter { key question_id: Text, asking: Asking, entries: List<Entry> }

// A question's answers, in the order that they were approved.
pub fn entries(db: State, family: Circle, question_id: Str) -> List<Entry> {
  told = family.stories.get(question_id) else return []
  unsorted = told.map(it => Entry {
    teller: account.name_of(db, it.teller_id),
    interviewer: account.name_of(db, it.interviewer_id),
    words: it.story.words,
    approved_at: it.story.approved_at,
  })

  unsorted.sorted_by(entry => entry.approved_at)
}

export query chapters(user: User, db: State) -> List<Chapter> {
  chapters_of(db, access.circle(db, access.viewer(db, user)))
}

// The answered questions, in the order that things happened.
fn chapters_of(db: State, family: Circle) -> List<Chapter> {
  everything = family.questions.map((question_id, question) => Chapter {
    question_id,
    asking: questions.asking_of(question.topic),
    entries: entries(db, family, question_id),
  })

  answered = everything.filter(chapter => not chapter.entries.is_empty())
  answered.sorted_by(chapter => (chapter.asking.first_year, chapter.asking.last_year else 0))
}
