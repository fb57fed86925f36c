// Choosing whom to visit.

// An unanswered question, and the ids of the relatives who could be asked it. Nobody is asked one
// that's written down.
pub data Gap { question_id: Text, tellers: Set<Text>, is_written_down: Bool = false }

// A visit, and the gaps that it would cover which no earlier one does.
pub data Stop { teller_id: Text, gaps: List<Gap> }

pub fn coverage(teller_id: Str, gaps: [Gap]) -> Int {
  gaps.count(gap => gap.tellers.has(teller_id))
}

fn covered_by(teller_id: Str, gaps: [Gap]) -> List<Gap> {
  claim result.size == coverage(teller_id, gaps)

  gaps.filter(gap => gap.tellers.has(teller_id))
}

// Returns the position of the teller who covers the most gaps, or none if nobody covers any. A tie
// goes to whoever is listed first.
fn best_teller(tellers: [Text], gaps: [Gap]) -> Size? {
  claim (result is none) == every teller in tellers { coverage(teller, gaps) == 0 }
  claim if result is some(best) {
    best < tellers.size
      and coverage(tellers[best], gaps) > 0
      and (every teller in tellers { coverage(teller, gaps) <= coverage(tellers[best], gaps) })
      and every i in 0..best { coverage(tellers[i], gaps) < coverage(tellers[best], gaps) }
  }

  var best: Size? = none, most = 0
  for i, teller in tellers {
    invariant every earlier in 0..i { coverage(tellers[earlier], gaps) <= most }
    invariant match best {
      none => most == 0
      some(at) => at < i
        and coverage(tellers[at], gaps) == most
        and most > 0
        and every earlier in 0..at { coverage(tellers[earlier], gaps) < most }
    }

    covered = coverage(teller, gaps)
    if covered > most { (best, most) = (some(i), covered) }
  }

  best
}

// Returns the visit that covers the most gaps, then the one that covers the most of those that are
// left, and so on until none that's left can be covered.
pub fn suggest(tellers: [Text], gaps: [Gap]) -> List<Stop> {
  claim is_best(result, tellers, gaps)

  var stops = List<Stop>(), left: List<Gap> = copy gaps
  while best_teller(tellers, left) is some(best) {
    invariant if stops.is_empty() {
      identical(left[..], gaps)
    } else {
      starts_with_the_best(stops, tellers, gaps)
    }

    invariant every stop in stops { is_worthwhile(stop, tellers, gaps) }
    invariant every gap in left { gaps.has(gap) }
    invariant if stops.first() is some(first) { wins_ties(first.teller_id, tellers, gaps) }
    invariant every gap in gaps { left.has(gap) or is_covered(gap.question_id, stops) }

    teller_id = tellers[best]
    stops.push(Stop { teller_id, gaps: covered_by(teller_id, left) })
    left = left.filter(gap => not gap.tellers.has(teller_id))
  }

  stops
}

pub spec fn is_best(stops: [Stop], tellers: [Text], gaps: [Gap]) -> Bool {
  starts_with_the_best(stops, tellers, gaps)
    and (stops.is_empty() or wins_ties(stops[0].teller_id, tellers, gaps))
    and (every stop in stops { is_worthwhile(stop, tellers, gaps) })
    and every gap in gaps {
      every teller in tellers {
        not gap.tellers.has(teller) or is_covered(gap.question_id, stops)
      }
    }
}

// No visit would cover more gaps than the first does.
spec fn starts_with_the_best(stops: [Stop], tellers: [Text], gaps: [Gap]) -> Bool {
  most = stops.first()?.gaps.size else 0
  (every teller in tellers { coverage(teller, gaps) <= most })
    and (stops.is_empty() or coverage(stops[0].teller_id, gaps) == most)
}

// Nobody is sent on a wasted visit, or with a question for the wrong person.
spec fn is_worthwhile(stop: Stop, tellers: [Text], gaps: [Gap]) -> Bool {
  tellers.has(stop.teller_id)
    and not stop.gaps.is_empty()
    and every gap in stop.gaps { gaps.has(gap) and gap.tellers.has(stop.teller_id) }
}

// Nobody who is listed earlier would cover as many.
spec fn wins_ties(teller_id: Str, tellers: [Text], gaps: [Gap]) -> Bool {
  any at in 0..tellers.size {
    tellers[at] == teller_id
      and every i in 0..at { coverage(tellers[i], gaps) < coverage(teller_id, gaps) }
  }
}

pub spec fn is_covered(question_id: Str, stops: [Stop]) -> Bool {
  any stop in stops {
    any gap in stop.gaps { gap.question_id == question_id }
  }
}
