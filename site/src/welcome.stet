// What a visitor sees: what the app is for, and the form to sign in.
import icons { Icon }
import router
import ../../share/joining { anyone_may_join }
import ./sign_in { SignInForm }

pub view Welcome() {
  <main class="welcome">
    <div class="stack">
      <p class="eyebrow"><Icon name={icons.book_heart}/>"Who Would Remember That"</p>
      <h1>"Every family story has a gap. Somebody was there."</h1>
      if router.segments().first() == "join" {
        <p class="reminder">
          if anyone_may_join {
            "A relative has invited you. Choose “Create an account”, or sign in if you have one."
          } else {
            "A relative has invited you. Sign in, or ask them to have an account made for you."
          }
        </p>
      }
      <ol>
        <li><strong>"Ask."</strong>" Post what you want to know, with a place and some years."</li>
        <li><strong>"Visit."</strong>" See who lived there, and was old enough to remember."</li>
        <li><strong>"Keep."</strong>" Write down their answer. It's shared once they approve."</li>
      </ol>
      <div><a class="button" href="/card">"I have a card"</a></div>
    </div>
    <SignInForm/>
  </main>
}
