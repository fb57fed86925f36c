// The family book, to read or to print.
import browser
import icons { Icon }
import locale
import ../../src/book { Chapter, Quote }
import ../../src/family
import ./layout { Shell }
import ./question_parts { Background, Prose, QuestionHeading }
import ./wording

view BookScreen() at "/book" in Shell {
  live me = await Server.family.me()
  live chapters = await Server.book.chapters()
  live story_count = @chapters.sum(chapter => chapter.quotes.size)

  <title>"Family book"</title>
  <header>
    <hgroup>
      <h1>"{@me.family_name else "The family"}, remembered"</h1>
      <p>"{@story_count.with_noun("answer", "answers")}, in words that their tellers approved."</p>
    </hgroup>
    if not @chapters.is_empty() {
      <button class="screen-only" on.click={browser.window.print()}>
        <Icon name={icons.printer}/>"Print"
      </button>
    }
  </header>
  if @chapters.is_empty() {
    <p class="empty">"The book begins when a relative approves their first answer."</p>
  } else {
    <div class="card book">
      for chapter in @chapters { <BookChapter chapter={chapter}/> }
    </div>
  }
}

view BookChapter(chapter: Chapter) {
  live asking = chapter.asking

  <article class="chapter">
    <p class="when">
      <strong>
        {wording.years(@asking.first_year, @asking.last_year else @asking.first_year)}
      </strong>
      <span>{@asking.place}</span>
    </p>
    <div class="stack">
      <QuestionHeading asking={@asking} link_id={chapter.question_id}/>
      <Background asking={@asking}/>
      <Quotes quotes={chapter.quotes}/>
    </div>
  </article>
}

pub view Quotes(quotes: List<Quote>) {
  for i, quote in quotes key i {
    <figure class="quote">
      <Prose class="words" text={quote.words}/>
      <figcaption>
        <strong>{quote.teller}</strong>
        ", to {quote.interviewer}. Approved {locale.moment_date(quote.approved_at, :long)}."
      </figcaption>
    </figure>
  }
}
