// The first screen: how far the family has got, and whom to visit next.
part best_visit

import time
import server/backend { Now, User }
import ./access { Viewer }
import ./circle { Circle }
import ./collected { Collected }
import ./itinerary { Gap, Stop }
import ./questions { Asking }
import ./state { State }
import ./visits { Planned, Teller }

pub data Covered { key id: Text, asking: Asking }

// `covers` leaves out the questions that an earlier suggestion covers.
pub data Suggestion { teller: Teller, covers: List<Covered>, visit: Planned?, may_plan: Bool }

pub data Overview {
  answered: Int,
  unanswered: Int,
  written_down: Int,
  nobody_to_ask: Int,
  suggestions: List<Suggestion>,
  planned: List<Planned>,
  takes_part: Bool,  // whether the user has listed a home or volunteered
  newcomers: Int,
}

// Returns none until the user has been let into a family.
export query today(user: User, now: Now, db: State) -> Overview? {
  claim succeeds and match result {
    none => every id: Text { not db.standing(id, user.id).is_in() }
    some(shown) => are_the_best(db, access.viewer(db, user), shown.suggestions)
  }

  claim if succeeds and result is some(shown) {
    are_tallied(db, access.viewer(db, user), shown)
      and sends_nobody_back(db, access.viewer(db, user), shown.suggestions)
  }

  if access.membership(db, user)?.relative.standing.is_in() != true { return none }
  of_family(db, access.viewer(db, user), now)
}

pub fn of_family(db: State, viewer: Viewer, now: Moment) -> Overview {
  claim are_the_best(db, viewer, result.suggestions)
  claim sends_nobody_back(db, viewer, result.suggestions)
  claim are_tallied(db, viewer, result)

  family = access.circle(db, viewer)
  me = access.own_row(db, viewer)
  own = collected.by(db, viewer)
  gaps = family.gaps(own)
  planned = all_planned(db, viewer, now, family)
  tellers = family.eldest_first()
  stops = itinerary.suggest(tellers, gaps)
  suggestions = stops.map(stop => suggestion(db, viewer, family, planned, stop))
  proof stops_are_the_best(db, viewer, family, own, tellers, gaps, stops, suggestions)
  proof best_send_nobody_back(db, viewer, suggestions)
  proof gaps_tally_the_same(db, viewer, family, own, gaps)

  Overview {
    answered: family.stories.size,
    unanswered: gaps.size,
    written_down: gaps.count(gap => gap.is_written_down),
    nobody_to_ask: gaps.count(gap => gap.tellers.size == 0 and not gap.is_written_down),
    suggestions,
    planned: planned.sorted_by(
      visit => (visit.plan.date is none, visit.plan.date else time.date(now))
    ),
    takes_part: me.is_volunteer or (me.life is some(life) and not life.homes.is_empty()),
    newcomers: access.newcomers(db, viewer).size,
  }
}

fn all_planned(db: State, viewer: Viewer, now: Moment, family: Circle) -> List<Planned> {
  family.visits.map((teller_id, visit) => visits.planned(db, viewer, now, teller_id, visit))
}

fn suggestion(
  db: State,
  viewer: Viewer,
  family: Circle,
  planned: [Planned],
  stop: Stop,
) -> Suggestion {
  claim shows(result, stop)

  teller_id = stop.teller_id
  Suggestion {
    teller: visits.teller_of(db, teller_id, family.relatives[teller_id]),
    covers: stop.gaps.map(gap => Covered {
      id: gap.question_id,
      asking: questions.asking_of(family.questions[gap.question_id].topic),
    }),
    visit: planned.first_where(visit => visit.plan.teller_id == teller_id),
    may_plan: access.visit_refusal(db, viewer, teller_id) is none,
  }
}
