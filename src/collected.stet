// The answers and notes that one person told or wrote down, as far as they bear on whom to visit.
// Counting anyone else's would give away that they exist.
import ./access { AnswerId, Viewer }
import ./state { State }

// Each is a teller's id and a question's. A note's teller is whoever has taken its entry over.
pub data Collected {
  offered: Set<(Text, Text)> = Set(),  // all but those that are kept private
  kept_private: Set<(Text, Text)> = Set(),
}

data Trace { teller_id: Text, question_id: Text, is_kept_private: Bool }

// The first screen asks this after every save, so it holds just one answer's words at a time.
pub fn by(db: State, viewer: Viewer) -> Collected {
  claim is_collected_by(db, viewer, result)

  ids = access.own_answer_ids(db, viewer)
  traces = ids.map(id => trace_of(db, viewer, id))
  prove every id: AnswerId {
    ids.has(id) == (access.find_answer(db, viewer, id) is not none)
  }

  gathered(traces)
}

fn trace_of(db: State, viewer: Viewer, id: AnswerId) -> Trace {
  answer = access.find_answer(db, viewer, id) else panic("it's the viewer's own")
  Trace {
    teller_id: db.current_id(viewer.family_id, id.teller_id),
    question_id: id.question_id,
    is_kept_private: answer.objection == :kept_private,
  }
}

fn gathered(traces: [Trace]) -> Collected {
  claim every teller_id: Text {
    every question_id: Text {
      result.offered.has((teller_id, question_id))
          == traces.has(Trace { teller_id, question_id, is_kept_private: false })
        and result.kept_private.has((teller_id, question_id))
          == traces.has(Trace { teller_id, question_id, is_kept_private: true })
    }
  }

  var offered = Set<(Text, Text)>(), kept_private = Set<(Text, Text)>()
  for trace in traces {
    pair = (copy trace.teller_id, copy trace.question_id)
    _ = if trace.is_kept_private { kept_private.add(pair) } else { offered.add(pair) }
  }

  Collected { offered, kept_private }
}

pub spec fn is_collected_by(db: State, viewer: Viewer, own: Collected) -> Bool {
  every teller_id: Text {
    every id: Text {
      own.offered.has((teller_id, id)) == has_answer(db, viewer, teller_id, id, false)
        and own.kept_private.has((teller_id, id)) == has_answer(db, viewer, teller_id, id, true)
    }
  }
}

// Whether the viewer told or wrote down such an answer, or a note that counts as one.
pub spec fn has_answer(
  db: State,
  viewer: Viewer,
  teller_id: Str,
  question_id: Str,
  is_kept_private: Bool,
) -> Bool {
  any id: AnswerId {
    id.question_id == question_id
      and db.current_id(viewer.family_id, id.teller_id) == teller_id
      and access.find_answer(db, viewer, id) is some(answer)
      and (answer.objection == :kept_private) == is_kept_private
  }
}
