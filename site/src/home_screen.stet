// The first screen: what's waiting for this relative, and whom to visit next.
import icons { Icon }
import ../../src/family
import ../../src/overview { Overview }
import ./joining { StartFamily, Waiting }
import ./layout { Shell }
import ./left_behind_screen { LeftBehindLink }
import ./suggestions { Suggestions }
import ./wording

view HomeScreen() at "/" in Shell {
  live me = await Server.family.me()
  live today = await Server.overview.today()

  match (@me.family_name, @today) {
    (some(name), some(overview)) => <FamilyHome
      name={name}
      overview={overview}
      waiting_answers={@me.waiting_answers}
    />
    (some(name), none) => <Waiting family_name={name} seat={@me.seat}/>
    (none, _) => <StartFamily/>
  }

  // Those who are in a family find this under My answers.
  if @today is none { <LeftBehindLink/> }
}

view FamilyHome(name: Str, overview: Overview, waiting_answers: Int) {
  <header>
    <h1>{name}</h1>
    <a class="button" href="/ask"><Icon name={icons.plus}/>"Ask a question"</a>
  </header>
  if waiting_answers > 0 {
    <Reminder href="/answers" action="Read now">
      "{waiting_answers.with_noun("answer is", "answers are")} waiting for you."
    </Reminder>
  }
  if overview.newcomers > 0 {
    <Reminder href="/family" action="See who">
      "{overview.newcomers.with_noun("person is", "people are")} asking to join."
    </Reminder>
  }
  if not overview.takes_part {
    <Reminder href="/life" action="Fill in my life">
      "Say where you've lived, or volunteer to interview those who were there."
    </Reminder>
  }
  <div class="with-aside">
    <Suggestions overview={overview}/>
    <aside class="stack">
      <dl class="card tally">
        <div><dt>"Questions answered"</dt><dd>"{overview.answered}"</dd></div>
        <div><dt>"Still unanswered"</dt><dd>"{overview.unanswered}"</dd></div>
        <div><dt>"Of those, written down"</dt><dd>"{overview.written_down}"</dd></div>
        <div><dt>"Of those, with nobody to ask"</dt><dd>"{overview.nobody_to_ask}"</dd></div>
      </dl>
      <PlannedVisits overview={overview}/>
    </aside>
  </div>
}

view Reminder(href: Href, action: Str, children: view()) {
  <div class="reminder"><p>children()</p><a class="button" href={href}>{action}</a></div>
}

view PlannedVisits(overview: Overview) {
  <div class="card">
    <h2>"Planned visits"</h2>
    if overview.planned.is_empty() { <p class="muted">"There are none yet."</p> }
    <ul class="list planned">
      for visit in overview.planned key visit.plan.teller_id {
        <li>
          <div>
            <a href="/visits/{visit.plan.teller_id}">{wording.who_visits(visit)}</a>
            <small class.warning={visit.is_overdue}>{wording.visit_day(visit)}</small>
          </div>
        </li>
      }
    </ul>
  </div>
}
