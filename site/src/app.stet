// The page. Each screen is a view with an address, in one of the files that's imported here.
import calls { CallError }
import site
import ./layout { Layout }
import ./account_screen
import ./answers_screen
import ./book_screen
import ./card_screen
import ./entry_screens
import ./family_screen
import ./home_screen
import ./joining
import ./left_behind_screen
import ./life_screen
import ./passwords { check_typed_twice }
import ./people_screen
import ./places_screen
import ./question_screen
import ./questions_screen
import ./reset_screens
import ./second_press { hold_spot }
import ./visit_screen
import ./welcome { Welcome }
import ../../src/account
import ../../src/answers
import ../../src/cards
import ../../src/family
import ../../src/left_behind

// Relatives often share a tablet, so a half-written answer mustn't stay on it after a sign-out.
const config = site.Config { erase_unsent_at_sign_out: true }

// Only this asks before it erases what isn't saved.
claim never uses Server.sign_out except [layout.sign_out]

// These are the calls that can set a password which nobody can reset.
claim before Server.cards.join(password: chosen) { check_typed_twice(chosen) returned _ }

claim before Server.account.change_password(new_password: chosen) {
  check_typed_twice(chosen) returned _
}

// No button sends one of these without guarding against a second press. `confirm_and_hold` only
// calls `hold_spot` after a yes, so holding the button that asked doesn't count.
claim before Server.answers.approve { hold_spot called }
claim before Server.answers.keep_old_words { hold_spot called }
claim before Server.answers.make_private { hold_spot called }
claim before Server.answers.request_change { hold_spot called }
claim before Server.answers.revise { hold_spot called }
claim before Server.answers.pass_on { hold_spot called }
claim before Server.answers.discard { hold_spot called }
claim before Server.left_behind.take_out { hold_spot called }
claim before Server.family.ask_to_join { hold_spot called }
claim before Server.family.take_back_request { hold_spot called }

// This takes a screen's place if there's no such address, or if a query that the screen awaits is
// refused.
view ErrorPage(error: CallError) at else in Layout {
  // If a session has just ended, the layout is already offering a sign-in.
  if error.kind is :signed_out and not Server.session_ended {
    <Welcome/>
  } else {
    <main class="flow narrow">
      <h1>{error.message}</h1>
      <a href="/">"Go to the first page"</a>
    </main>
  }
}
