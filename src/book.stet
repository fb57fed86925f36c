// The family book: every answer that its teller has approved.
import json { Json }
import server/backend { User }
import ./access
import ./account
import ./circle { Circle }
import ./questions { Asking }
import ./state { AnswerKey, State, Story }

// A story as the family reads it.
pub data Quote { teller: Text, interviewer: Text, words: Text, approved_at: Moment }

pub data Chapter { key question_id: Text, asking: Asking, quotes: List<Quote> }

// Pages that are already open know this field by its earlier name.
pub Chapter is Json { quotes as "entries" }

// A question's answers, in the order that they were approved.
pub fn quotes(db: State, family: Circle, question_id: Str) -> List<Quote> {
  claim come_from(db, family, question_id, result)

  told = family.stories.get(question_id) else return []
  unsorted = told.map(it => Quote {
    teller: account.name_of(db, it.teller_id),
    interviewer: account.name_of(db, it.interviewer_id),
    words: it.story.words,
    approved_at: it.story.approved_at,
  })

  unsorted.sorted_by(quote => quote.approved_at)
}

export query chapters(user: User, db: State) -> List<Chapter> {
  claim if succeeds {
    has_only_stories(db, access.viewer(db, user).family_id, result)
  }

  claim if succeeds {
    every chapter in result {
      db.questions.row((access.viewer(db, user).family_id, chapter.question_id)) is some(saved)
        and questions.shows(chapter.asking, saved.topic)
    }
  }

  chapters_of(db, access.circle(db, access.viewer(db, user)))
}

// The answered questions, in the order that things happened.
fn chapters_of(db: State, family: Circle) -> List<Chapter> {
  claim every chapter in result { come_from(db, family, chapter.question_id, chapter.quotes) }
  claim every chapter in result {
    family.questions.get(chapter.question_id) is some(saved)
      and questions.shows(chapter.asking, saved.topic)
  }

  everything = family.questions.map((question_id, question) => Chapter {
    question_id,
    asking: questions.asking_of(question.topic),
    quotes: quotes(db, family, question_id),
  })

  answered = everything.filter(chapter => not chapter.quotes.is_empty())
  answered.sorted_by(chapter => (chapter.asking.first_year, chapter.asking.last_year else 0))
}

// Each quote is what its teller approved for that chapter's question, under their name.
spec fn has_only_stories(db: State, family_id: Str, book: [Chapter]) -> Bool {
  every chapter in book {
    every quote in chapter.quotes {
      any key: AnswerKey {
        key.0 == family_id
          and key.1 == chapter.question_id
          and db.stories.row(key) is some(story)
          and is_quote_of(db, quote, key.2, story)
      }
    }
  }
}

spec fn come_from(db: State, family: Circle, question_id: Str, listed: [Quote]) -> Bool {
  every quote in listed {
    family.stories.get(question_id) is some(all_told)
      and any told in all_told { is_quote_of(db, quote, told.teller_id, told.story) }
  }
}

spec fn is_quote_of(db: State, quote: Quote, teller_id: Str, story: Story) -> Bool {
  quote.words == story.words and quote.teller == (db.names.row(teller_id) else "")
}
