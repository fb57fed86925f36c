// Everything that a whole family may see, and what follows from it. access.circle reads it.
import ./collected { Collected }
import ./itinerary { Gap }
import ./places { Atlas }
import ./state { Question, Relative, Story, Visit }
import ./witness

pub data Told { teller_id: Text, interviewer_id: Text, story: Story }

pub data Circle {
  atlas: Atlas,
  relatives: Map<Text, Relative>,          // those in the family, and its entries, by id
  questions: Map<Text, Question> = Map(),  // by id, in the order that they were asked
  visits: Map<Text, Visit> = Map(),        // by the teller's id
  stories: Map<Text, List<Told>> = Map(),  // by the question's id, for those that have any
  forgotten: Set<(Text, Text)> = Set(),    // each a witness's id and a question's
}

pub type Status = open | answered | set_aside

pub fn Circle.status(self, id: Str, question: Question) -> Status {
  if @stories.has(id) { :answered } else if question.is_set_aside { :set_aside } else { :open }
}

// The ids of the relatives who were there, and old enough to remember.
pub fn Circle.witnesses(self, question: Question) -> List<Text> {
  claim every id: Text {
    result.has(id)
      == (@relatives.get(id)?.life is some(life)
        and witness.is_witness(@atlas, life, question.topic.event))
  }

  var found = List<Text>()
  for id, relative in @relatives {
    if relative.life is some(life) and witness.is_witness(@atlas, life, question.topic.event) {
      found.push(id)
    }
  }

  found
}

// The ids of those who have approved an answer, once each, in the order that they did.
pub fn Circle.tellers(self, question_id: Str) -> List<Text> {
  all_told = @stories.get(question_id) else return []
  in_order = all_told.sorted_by(told => told.story.approved_at)
  Set.of(in_order.map(told => copy told.teller_id)).into_list()
}

// Returns their age in the first of the question's years that they saw, or none if they aren't a
// witness.
pub fn Circle.age_as_witness(self, relative: Relative, question: Question) -> Int? {
  life = try relative.life
  (try witness.first_year_witnessed(@atlas, life, question.topic.event)) - life.birth_year
}

pub fn Circle.has_forgotten(self, witness_id: Str, question_id: Str) -> Bool {
  @forgotten.has((witness_id, question_id))
}

fn Circle.can_be_asked(self, own: Collected, witness_id: Str, question_id: Str) -> Bool {
  not @has_forgotten(witness_id, question_id)
    and not own.kept_private.has((witness_id, question_id))
}

pub spec fn Circle.is_open(self, question_id: Str) -> Bool {
  @questions.get(question_id)?.is_set_aside == false and not @stories.has(question_id)
}

// Whether this relative witnessed it, and can have visits.
pub spec fn Circle.is_within_reach(self, teller_id: Str, question_id: Str) -> Bool {
  question = @questions.get(question_id) else return false
  teller = @relatives.get(teller_id) else return false
  life = teller.life else return false
  witness.is_witness(@atlas, life, question.topic.event) and teller.takes_visits
}

pub spec fn Circle.is_written_down(self, own: Collected, question_id: Str) -> Bool {
  any id: Text {
    @is_within_reach(id, question_id) and own.offered.has((id, question_id))
  }
}

// Whether a visit to this relative would cover this question.
pub spec fn Circle.covers(self, own: Collected, teller_id: Str, question_id: Str) -> Bool {
  @is_open(question_id)
    and @is_within_reach(teller_id, question_id)
    and not @forgotten.has((teller_id, question_id))
    and not @is_written_down(own, question_id)
    and not own.kept_private.has((teller_id, question_id))
}

// The unanswered questions, as they stand for whoever has collected `own`.
pub fn Circle.gaps(self, own: Collected) -> List<Gap> {
  claim @has_gaps(own, result)

  var gaps = List<Gap>()
  for question_id, question in @questions {
    invariant every gap in gaps { @has_gap(own, gap) }

    if @status(question_id, question) == :open { gaps.push(@gap(own, question_id, question)) }
  }

  gaps
}

fn Circle.gap(self, own: Collected, question_id: Str, question: Question) -> Gap {
  in_reach = @witnesses(question).filter(id => @relatives.get(id)?.takes_visits == true)
  if in_reach.any(id => own.offered.has((id, question_id))) {
    return Gap { question_id, tellers: Set(), is_written_down: true }
  }

  Gap { question_id, tellers: Set.of(in_reach.filter(id => @can_be_asked(own, id, question_id))) }
}

pub spec fn Circle.has_gaps(self, own: Collected, gaps: [Gap]) -> Bool {
  gaps.map(gap => gap.question_id) == @questions.keys().filter(id => @is_open(id))
    and every gap in gaps { @has_gap(own, gap) }
}

spec fn Circle.has_gap(self, own: Collected, gap: Gap) -> Bool {
  gap.is_written_down == @is_written_down(own, gap.question_id)
    and every id: Text { gap.tellers.has(id) == @covers(own, id, gap.question_id) }
}

// The relatives' ids. If two visits are as good as each other, the elder's is the one not to put
// off.
pub fn Circle.eldest_first(self) -> List<Text> {
  claim @is_eldest_first(result)

  @relatives.keys().sorted_by(id => @relatives.get(id)?.life?.birth_year else 9999)
}

pub spec fn Circle.is_eldest_first(self, ids: [Text]) -> Bool {
  is_permutation(ids, @relatives.keys()) and every i in 0..ids.size {
    every j in i..ids.size { not @is_older(ids[j], ids[i]) }
  }
}

pub spec fn Circle.is_older(self, id: Str, other_id: Str) -> Bool {
  @relatives.get(id)?.life is some(life)
    and @relatives.get(other_id)?.life is some(other)
    and life.birth_year < other.birth_year
}
