// The first screen.
import ../../src/family
import ./layout { Field, Shell }

view HomeScreen() at "/" in Shell {
  live me = await Server.family.me()

  if @me.family_name is some(name) { <h1>{name}</h1> } else { <StartFamily/> }
}

view StartFamily() {
  <h1>"Whose stories are you collecting?"</h1>
  <form class="card" on.submit={await Server.family.start(form)}>
    <h2>"Start a family"</h2>
    <Field label="Family name" name="name" placeholder="The Lewins" required/>
    <button class="primary">"Start our family"</button>
  </form>
}
