// What `today` claims of its suggestions, in terms of the saved rows, and the proof of that.
part of overview

spec fn are_the_best(db: State, family_id: Str, suggestions: [Suggestion]) -> Bool {
  starts_with_the_best(db, family_id, suggestions)
    and ties_go_to_the_eldest(db, family_id, suggestions)
    and (every it in suggestions { is_worthwhile(db, family_id, it) })
    and leaves_nothing_out(db, family_id, suggestions)
}

// Whether a visit to this relative would cover this question.
spec fn covers(db: State, family_id: Str, teller_id: Str, question_id: Str) -> Bool {
  question = db.questions.row((family_id, question_id)) else return false
  teller = db.relatives.row((family_id, teller_id)) else return false
  not question.is_set_aside
    and not db.has_story(family_id, question_id)
    and db.is_witness(family_id, teller_id, question_id)
    and teller.standing.is_charted()
    and teller.takes_visits
    and db.forgotten.row((family_id, teller_id, question_id)) != question.topic
}

spec fn coverage(db: State, family_id: Str, teller_id: Str) -> Int {
  access.question_ids(db, family_id).count(id => covers(db, family_id, teller_id, id))
}

// No visit would cover more than the first, whose count of questions is right.
spec fn starts_with_the_best(db: State, family_id: Str, suggestions: [Suggestion]) -> Bool {
  most = suggestions.first()?.covers.size else 0
  (every id: Text { coverage(db, family_id, id) <= most })
    and (suggestions.is_empty() or coverage(db, family_id, suggestions[0].teller.id) == most)
}

spec fn ties_go_to_the_eldest(db: State, family_id: Str, suggestions: [Suggestion]) -> Bool {
  first = suggestions.first() else return true
  every id: Text {
    if db.relatives.row((family_id, id))?.life is some(life)
        and db.relatives.row((family_id, first.teller.id))?.life is some(chosen)
        and life.birth_year < chosen.birth_year {
      coverage(db, family_id, id) < first.covers.size
    }
  }
}

// Nobody is sent on a wasted visit, or with a question for the wrong person.
spec fn is_worthwhile(db: State, family_id: Str, suggestion: Suggestion) -> Bool {
  not suggestion.covers.is_empty()
    and every it in suggestion.covers { covers(db, family_id, suggestion.teller.id, it.id) }
}

spec fn leaves_nothing_out(db: State, family_id: Str, suggestions: [Suggestion]) -> Bool {
  every teller_id: Text {
    every id: Text {
      if covers(db, family_id, teller_id, id) { is_suggested(id, suggestions) }
    }
  }
}

spec fn is_suggested(question_id: Str, suggestions: [Suggestion]) -> Bool {
  any suggestion in suggestions {
    any it in suggestion.covers { it.id == question_id }
  }
}

// ## The proof

spec fn shows(suggestion: Suggestion, stop: Stop) -> Bool {
  suggestion.teller.id == stop.teller_id
    and suggestion.covers.size == stop.gaps.size
    and every i, gap in stop.gaps { suggestion.covers[i].id == gap.question_id }
}

spec fn show_all(suggestions: [Suggestion], stops: [Stop]) -> Bool {
  suggestions.size == stops.size and every i, stop in stops { shows(suggestions[i], stop) }
}

proof fn circle_covers_the_same(db: State, family_id: Str, family: Circle) {
  require access.is_circle_of(db, family_id, family)

  claim every teller_id: Text {
    every id: Text {
      family.covers(teller_id, id) == covers(db, family_id, teller_id, id)
    }
  }
}

proof fn gaps_count_the_same(
  db: State,
  family_id: Str,
  family: Circle,
  gaps: [Gap],
  teller_id: Str,
) {
  require access.is_circle_of(db, family_id, family) and family.has_gaps(gaps)

  claim itinerary.coverage(teller_id, gaps) == coverage(db, family_id, teller_id)

  circle_covers_the_same(db, family_id, family)
  prove itinerary.coverage(teller_id, gaps)
    == gaps.count(gap => family.covers(teller_id, gap.question_id))
  prove itinerary.coverage(teller_id, gaps)
    == gaps.map(gap => gap.question_id).count(id => family.covers(teller_id, id))
  prove itinerary.coverage(teller_id, gaps)
    == family.questions.keys().count(id => family.covers(teller_id, id))
}

proof fn stops_are_the_best(
  db: State,
  family_id: Str,
  family: Circle,
  tellers: [Text],
  gaps: [Gap],
  stops: [Stop],
  suggestions: [Suggestion],
) {
  require access.is_circle_of(db, family_id, family)
  require family.is_eldest_first(tellers) and family.has_gaps(gaps)
  require itinerary.is_best(stops, tellers, gaps)
  require show_all(suggestions, stops)

  claim are_the_best(db, family_id, suggestions)

  circle_covers_the_same(db, family_id, family)
  prove every id: Text { itinerary.coverage(id, gaps) == coverage(db, family_id, id) } by {
    gaps_count_the_same(db, family_id, family, gaps, id)
  }

  prove every id: Text { itinerary.coverage(id, gaps) == 0 or tellers.has(id) }
  prove starts_with_the_best(db, family_id, suggestions)
  prove every stop in stops {
    every gap in stop.gaps { covers(db, family_id, stop.teller_id, gap.question_id) }
  }

  prove every it in suggestions { is_worthwhile(db, family_id, it) }
  prove ties_go_to_the_eldest(db, family_id, suggestions)
  prove every teller_id: Text {
    every id: Text {
      if family.covers(teller_id, id) { is_suggested(id, suggestions) }
    }
  } by {
    stops_have_the_question(family, tellers, gaps, stops, teller_id, id)
    suggestions_have_the_question(stops, suggestions, id)
  }
}

proof fn stops_have_the_question(
  family: Circle,
  tellers: [Text],
  gaps: [Gap],
  stops: [Stop],
  teller_id: Str,
  id: Str,
) {
  require family.is_eldest_first(tellers) and family.has_gaps(gaps)
  require itinerary.is_best(stops, tellers, gaps)

  claim if family.covers(teller_id, id) { itinerary.is_covered(id, stops) }

  if family.covers(teller_id, id) { prove gaps.map(gap => gap.question_id).has(id) }
}

proof fn suggestions_have_the_question(stops: [Stop], suggestions: [Suggestion], id: Str) {
  require show_all(suggestions, stops)

  claim if itinerary.is_covered(id, stops) { is_suggested(id, suggestions) }
}
