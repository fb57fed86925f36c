// The family book, to read or to print.
import browser
import icons { Icon }
import locale
import ../../src/book { Chapter, Entry }
import ../../src/family
import ./layout { Shell }
import ./question_parts { Background }
import ./wording

view BookScreen() at "/book" in Shell {
  live me = await Server.family.me()
  live chapters = await Server.book.chapters()
  live story_count = @chapters.sum(chapter => chapter.entries.size)

  <title>"Family book"</title>
  <header>
    <hgroup>
      <h1>"{@me.family_name else "The family"}, remembered"</h1>
      <p>"{@story_count.with_noun("answer", "answers")}, in words that their tellers approved."</p>
    </hgroup>
    if not @chapters.is_empty() {
      <button class="screen-only" on.click={browser.window.print()}>
        <Icon name={icons.printer}/>"Print"
      </button>
    }
  </header>
  if @chapters.is_empty() {
    <p class="empty">"The book begins when a relative approves their first answer."</p>
  } else {
    <div class="card book">
      for chapter in @chapters { <BookChapter chapter={chapter}/> }
    </div>
  }
}

view BookChapter(chapter: Chapter) {
  live asking = chapter.asking

  <article class="chapter">
    <p class="when">
      <strong>
        {wording.years(@asking.first_year, @asking.last_year else @asking.first_year)}
      </strong>
      <span>{@asking.place}</span>
    </p>
    <div class="stack">
      <h2 dir="auto"><a href="/questions/{chapter.question_id}">{@asking.text}</a></h2>
      <Background asking={@asking}/>
      <Entries entries={chapter.entries}/>
    </div>
  </article>
}

pub view Entries(entries: List<Entry>) {
  for i, entry in entries key i {
    <figure class="entry">
      <p class="prose words" dir="auto">{entry.words}</p>
      <figcaption>
        <strong>{entry.teller}</strong>
        ", to {entry.interviewer}. Approved {locale.moment_date(entry.approved_at, :long)}."
      </figcaption>
    </figure>
  }
}
