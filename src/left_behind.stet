// The stories that someone has in the books of families that they're no longer in. They can still
// take those out.
import server/backend { User }
import ./access { StoryId }
import ./answers
import ./questions { Asking }
import ./state { State, Words }

pub data LeftStory { key id: StoryId, family_name: Text, asking: Asking, words: Words }

export query stories(user: User, db: State) -> List<LeftStory> {
  access.left_story_ids(db, user).map(id => shown(db, user, id))
}

fn shown(db: State, user: User, id: StoryId) -> LeftStory {
  story = access.own_story(db, user, id) else panic("it's the user's own")
  LeftStory {
    id,
    family_name: story.family_name,
    asking: questions.asking_of(story.topic),
    words: story.words,
  }
}

// For the screens that only link to them.
export query count(user: User, db: State) -> Int { access.left_story_ids(db, user).size }

// Taking words back is always safe, so this doesn't ask whether they're the ones that were shown,
// or whether their teller has been let in again since.
export mutation take_out(user: User, edit db: State, id: StoryId) {
  // Nothing that the family does can keep a story there against its teller's wishes.
  spec key = (id.family_id, id.question_id, user.id, id.interviewer_id)
  claim succeeds == ((old db).stories.row(key) is not none)
  claim db.stories.row(key) is none

  answer = access.answer_to_take_out(db, user, id)
  answers.object_to(edit db, access.story_key(user, id), answer, :kept_private)
}
