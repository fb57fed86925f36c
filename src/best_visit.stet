// What `today` claims of its suggestions, in terms of the saved rows, and the proof of that.
part of overview

spec fn are_the_best(db: State, viewer: Viewer, suggestions: [Suggestion]) -> Bool {
  starts_with_the_best(db, viewer, suggestions)
    and ties_go_to_the_eldest(db, viewer, suggestions)
    and (every it in suggestions { is_worthwhile(db, viewer, it) })
    and leaves_nothing_out(db, viewer, suggestions)
}

// Whether a visit to this relative would cover this question, of those that still count.
spec fn covers(db: State, viewer: Viewer, teller_id: Str, question_id: Str) -> Bool {
  question = db.questions.row((viewer.family_id, question_id)) else return false
  is_unanswered(db, viewer, question_id)
    and is_within_reach(db, viewer, teller_id, question_id)
    and db.forgotten.row((viewer.family_id, teller_id, question_id)) != question.topic
    and not is_written_down(db, viewer, question_id)
    and not collected.has_answer(db, viewer, teller_id, question_id, true)
}

spec fn is_unanswered(db: State, viewer: Viewer, question_id: Str) -> Bool {
  db.questions.row((viewer.family_id, question_id))?.is_set_aside == false
    and not db.has_story(viewer.family_id, question_id)
}

// Whether this is a witness who can still have visits.
spec fn is_within_reach(db: State, viewer: Viewer, teller_id: Str, question_id: Str) -> Bool {
  teller = db.relatives.row((viewer.family_id, teller_id)) else return false
  db.is_witness(viewer.family_id, teller_id, question_id)
    and teller.standing.is_charted()
    and teller.takes_visits
}

spec fn is_written_down(db: State, viewer: Viewer, question_id: Str) -> Bool {
  any teller_id: Text {
    is_within_reach(db, viewer, teller_id, question_id)
      and collected.has_answer(db, viewer, teller_id, question_id, false)
  }
}

spec fn coverage(db: State, viewer: Viewer, teller_id: Str) -> Int {
  access.question_ids(db, viewer.family_id).count(id => covers(db, viewer, teller_id, id))
}

// No visit would cover more than the first, whose count of questions is right.
spec fn starts_with_the_best(db: State, viewer: Viewer, suggestions: [Suggestion]) -> Bool {
  most = suggestions.first()?.covers.size else 0
  (every id: Text { coverage(db, viewer, id) <= most })
    and (suggestions.is_empty() or coverage(db, viewer, suggestions[0].teller.id) == most)
}

spec fn ties_go_to_the_eldest(db: State, viewer: Viewer, suggestions: [Suggestion]) -> Bool {
  first = suggestions.first() else return true
  every id: Text {
    if db.relatives.row((viewer.family_id, id))?.life is some(life)
        and db.relatives.row((viewer.family_id, first.teller.id))?.life is some(chosen)
        and life.birth_year < chosen.birth_year {
      coverage(db, viewer, id) < first.covers.size
    }
  }
}

// Nobody is sent on a wasted visit, or with a question for the wrong person.
spec fn is_worthwhile(db: State, viewer: Viewer, suggestion: Suggestion) -> Bool {
  not suggestion.covers.is_empty()
    and every it in suggestion.covers { covers(db, viewer, suggestion.teller.id, it.id) }
}

spec fn leaves_nothing_out(db: State, viewer: Viewer, suggestions: [Suggestion]) -> Bool {
  every teller_id: Text {
    every id: Text {
      if covers(db, viewer, teller_id, id) { is_suggested(id, suggestions) }
    }
  }
}

spec fn is_suggested(question_id: Str, suggestions: [Suggestion]) -> Bool {
  any suggestion in suggestions {
    any it in suggestion.covers { it.id == question_id }
  }
}

// The harm that must never happen, said without `covers`. The viewer has nothing saved from a
// suggested teller for a suggested question, at any stage, under the teller's id or their entry's.
spec fn sends_nobody_back(db: State, viewer: Viewer, suggestions: [Suggestion]) -> Bool {
  every suggestion in suggestions {
    every it in suggestion.covers { has_nothing_from(db, viewer, suggestion.teller.id, it.id) }
  }
}

spec fn has_nothing_from(db: State, viewer: Viewer, teller_id: Str, question_id: Str) -> Bool {
  every id: Text {
    if id == teller_id or db.current_id(viewer.family_id, id) == teller_id {
      db.answers.row((viewer.family_id, question_id, id, viewer.id)) is none
    }
  }
}

spec fn are_tallied(db: State, viewer: Viewer, shown: Overview) -> Bool {
  unanswered = access.question_ids(db, viewer.family_id).filter(id => is_unanswered(db, viewer, id))
  shown.unanswered == unanswered.size
    and shown.written_down == unanswered.count(id => is_written_down(db, viewer, id))
    and shown.nobody_to_ask == unanswered.count(id => has_nobody_to_ask(db, viewer, id))
}

spec fn has_nobody_to_ask(db: State, viewer: Viewer, question_id: Str) -> Bool {
  not is_written_down(db, viewer, question_id)
    and every teller_id: Text { not covers(db, viewer, teller_id, question_id) }
}

// ## The proof

spec fn shows(suggestion: Suggestion, stop: Stop) -> Bool {
  suggestion.teller.id == stop.teller_id
    and suggestion.covers.size == stop.gaps.size
    and every i, gap in stop.gaps { suggestion.covers[i].id == gap.question_id }
}

spec fn show_all(suggestions: [Suggestion], stops: [Stop]) -> Bool {
  suggestions.size == stops.size and every i, stop in stops { shows(suggestions[i], stop) }
}

proof fn circle_covers_the_same(db: State, viewer: Viewer, family: Circle, own: Collected) {
  require access.is_circle_of(db, viewer.family_id, family)
  require collected.is_collected_by(db, viewer, own)

  claim every teller_id: Text {
    every id: Text {
      family.covers(own, teller_id, id) == covers(db, viewer, teller_id, id)
    }
  }
}

proof fn gaps_count_the_same(
  db: State,
  viewer: Viewer,
  family: Circle,
  own: Collected,
  gaps: [Gap],
  teller_id: Str,
) {
  require access.is_circle_of(db, viewer.family_id, family) and family.has_gaps(own, gaps)
  require collected.is_collected_by(db, viewer, own)

  claim itinerary.coverage(teller_id, gaps) == coverage(db, viewer, teller_id)

  circle_covers_the_same(db, viewer, family, own)
  prove itinerary.coverage(teller_id, gaps)
    == gaps.count(gap => family.covers(own, teller_id, gap.question_id))
  prove itinerary.coverage(teller_id, gaps)
    == gaps.map(gap => gap.question_id).count(id => family.covers(own, teller_id, id))
  prove itinerary.coverage(teller_id, gaps)
    == family.questions.keys().count(id => family.covers(own, teller_id, id))
}

proof fn stops_are_the_best(
  db: State,
  viewer: Viewer,
  family: Circle,
  own: Collected,
  tellers: [Text],
  gaps: [Gap],
  stops: [Stop],
  suggestions: [Suggestion],
) {
  require access.is_circle_of(db, viewer.family_id, family)
  require collected.is_collected_by(db, viewer, own)
  require family.is_eldest_first(tellers) and family.has_gaps(own, gaps)
  require itinerary.is_best(stops, tellers, gaps)
  require show_all(suggestions, stops)

  claim are_the_best(db, viewer, suggestions)

  circle_covers_the_same(db, viewer, family, own)
  prove every id: Text { itinerary.coverage(id, gaps) == coverage(db, viewer, id) } by {
    gaps_count_the_same(db, viewer, family, own, gaps, id)
  }

  prove every id: Text { itinerary.coverage(id, gaps) == 0 or tellers.has(id) }
  prove starts_with_the_best(db, viewer, suggestions)
  prove every stop in stops {
    every gap in stop.gaps { covers(db, viewer, stop.teller_id, gap.question_id) }
  }

  prove every it in suggestions { is_worthwhile(db, viewer, it) }
  prove ties_go_to_the_eldest(db, viewer, suggestions)
  prove every teller_id: Text {
    every id: Text {
      if family.covers(own, teller_id, id) { is_suggested(id, suggestions) }
    }
  } by {
    stops_have_the_question(family, own, tellers, gaps, stops, teller_id, id)
    suggestions_have_the_question(stops, suggestions, id)
  }
}

proof fn stops_have_the_question(
  family: Circle,
  own: Collected,
  tellers: [Text],
  gaps: [Gap],
  stops: [Stop],
  teller_id: Str,
  id: Str,
) {
  require family.is_eldest_first(tellers) and family.has_gaps(own, gaps)
  require itinerary.is_best(stops, tellers, gaps)

  claim if family.covers(own, teller_id, id) { itinerary.is_covered(id, stops) }

  if family.covers(own, teller_id, id) { prove gaps.map(gap => gap.question_id).has(id) }
}

proof fn suggestions_have_the_question(stops: [Stop], suggestions: [Suggestion], id: Str) {
  require show_all(suggestions, stops)

  claim if itinerary.is_covered(id, stops) { is_suggested(id, suggestions) }
}

proof fn covers_nothing_twice(db: State, viewer: Viewer, teller_id: Str, question_id: Str) {
  claim if covers(db, viewer, teller_id, question_id) {
    has_nothing_from(db, viewer, teller_id, question_id)
  }

  prove every id: Text {
    if db.answers.row((viewer.family_id, question_id, id, viewer.id)) is not none {
      access.find_answer(db, viewer, access.AnswerId {
        question_id,
        teller_id: id,
        interviewer_id: viewer.id,
      }) is not none
    }
  }
}

proof fn best_send_nobody_back(db: State, viewer: Viewer, suggestions: [Suggestion]) {
  require are_the_best(db, viewer, suggestions)

  claim sends_nobody_back(db, viewer, suggestions)

  prove every teller_id: Text {
    every id: Text {
      if covers(db, viewer, teller_id, id) { has_nothing_from(db, viewer, teller_id, id) }
    }
  } by {
    covers_nothing_twice(db, viewer, teller_id, id)
  }
}

proof fn gaps_tally_the_same(
  db: State,
  viewer: Viewer,
  family: Circle,
  own: Collected,
  gaps: [Gap],
) {
  require access.is_circle_of(db, viewer.family_id, family) and family.has_gaps(own, gaps)
  require collected.is_collected_by(db, viewer, own)

  spec unanswered =
    access.question_ids(db, viewer.family_id).filter(id => is_unanswered(db, viewer, id))
  claim gaps.size == unanswered.size
  claim gaps.count(gap => gap.is_written_down)
    == unanswered.count(id => is_written_down(db, viewer, id))
  claim gaps.count(gap => gap.tellers.size == 0 and not gap.is_written_down)
    == unanswered.count(id => has_nobody_to_ask(db, viewer, id))

  circle_covers_the_same(db, viewer, family, own)
  prove every id: Text { family.is_open(id) == is_unanswered(db, viewer, id) }
  prove every id: Text {
    family.is_written_down(own, id) == is_written_down(db, viewer, id)
  }

  prove gaps.map(gap => gap.question_id) == unanswered
  prove every gap in gaps {
    gap.is_written_down == is_written_down(db, viewer, gap.question_id)
  }

  prove every gap in gaps {
    (gap.tellers.size == 0 and not gap.is_written_down)
      == has_nobody_to_ask(db, viewer, gap.question_id)
  } by {
    if gap.tellers.size > 0 { prove gap.tellers.has(gap.tellers.into_list()[0]) }
  }

  prove gaps.count(gap => gap.is_written_down)
    == gaps.count(gap => is_written_down(db, viewer, gap.question_id))
  prove gaps.count(gap => gap.tellers.size == 0 and not gap.is_written_down)
    == gaps.count(gap => has_nobody_to_ask(db, viewer, gap.question_id))
}
