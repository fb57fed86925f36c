// What the screens share.
import avatar { Avatar }
import drafts
import icons { Icon }
import router
import widgets/dialog
import widgets/toasts
import ../../src/family
import ./sign_in { SignInAgain }

// Goes around every screen, including the sign-in form.
pub view Layout(children: view()) {
  <title>"Who Would Remember That"</title>
  if Server.session_ended { <SignInAgain/> }

  // An invisible screen keeps its typing and its scroll position.
  <div class.signed-out={Server.session_ended}>children()</div>
  <dialog.ConfirmDialog/>
  <drafts.UnsavedDrafts/>
  <toasts.ToastList/>

  // The last title wins, and the screen's may be private.
  if Server.session_ended { <title>"Sign in again"</title> }
}

// Goes around the screens that need an account.
pub view Shell(children: view()) in Layout {
  live me = await Server.family.me()

  // Shows what the rest of the family has done meanwhile.
  task live { await Server.follow_changes() }

  <div class="shell">
    <header>
      <a class="brand" href="/" aria-label="Who Would Remember That">
        <Icon name={icons.book_heart}/><span>"Who Would Remember That"</span>
      </a>
      if @me.standing is :member | :organizer {
        <nav>
          <NavLink href="/" icon={icons.house} label="Home"/>
          <NavLink href="/questions" icon={icons.message_circle_question_mark} label="Questions"/>
          <NavLink
            href="/answers"
            icon={icons.feather}
            label="Answers"
            count={@me.waiting_answers}
          />
          <NavLink href="/book" icon={icons.book_open} label="Book"/>
          <NavLink href="/family" icon={icons.users} label="Family"/>
          <NavLink href="/life" icon={icons.map_pinned} label="My life"/>
        </nav>
      }
      <div class="row end">
        <a href="/account" aria-label="Your account"><Avatar name={@me.name}/></a>
        <button class="ghost small" on.click={await sign_out("/")}>"Sign out"</button>
      </div>
    </header>
    <main class="flow">children()</main>
  </div>
}

// Signing out erases every draft, which may be the only record of an interview.
pub fn sign_out(then: Href) {
  if not drafts.all.is_empty() {
    detail = "You've begun an answer or a question, and haven't saved it. Signing out erases it."
    is_sure = await dialog.confirm(
      "Sign out without saving?",
      detail,
      "Erase it and sign out",
      decline: "Stay signed in",
      is_destructive: true,
    )
    if not is_sure { return }
  }

  Server.sign_out(then)
}

view NavLink(href: Href, icon: icons.Drawing, label: Str, count: Int = 0) {
  live is_current = "/{router.segments().first() else ""}" == "{href}"

  <a href={href} aria-current={if @is_current { "page" }}>
    <Icon name={icon}/>{label}
    if count > 0 {
      <span class="count">"{count}"<span class="sr-only">" waiting"</span></span>
    }
  </a>
}

// Goes around the screens for those who can't sign in.
pub view Plain(children: view()) in Layout { <main class="flow narrow">children()</main> }

// An input and its label. If what's typed is refused, Stet puts the reason after the label, inside
// the div.
pub view Field(label: Str, ...input) {<div><label>{label} <input .../></label></div>}
