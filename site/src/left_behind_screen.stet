// Someone's stories in the books of families that they've left.
import widgets/toasts
import ../../src/left_behind { LeftStory }
import ./layout { Shell }
import ./question_parts { Prose, QuestionIntro }
import ./second_press { confirm_and_hold }

view LeftBehindScreen() at "/left-behind" in Shell {
  live stories = await Server.left_behind.stories()

  <title>"Stories that you left behind"</title>
  <hgroup>
    <h1>"Stories that you left behind"</h1>
    <p>"They stay in a family's book after you've left it, unless you take them out."</p>
  </hgroup>
  if @stories.is_empty() {
    <p class="empty">"You have none in the book of a family that you've left."</p>
  }
  <div class="stack reading">
    for story in @stories { <StoryCard story={story}/> }
  </div>
}

view StoryCard(story: LeftStory) {
  fn take_out() {
    detail = "To put it back, you'd have to be let into {story.family_name} again."
    if await confirm_and_hold(
      "Take this out of the book?",
      detail,
      "Take it out",
      is_destructive: true,
    ) {
      await Server.left_behind.take_out(story.id)
      toasts.show("It's no longer in their book.", kind: :success)
    }
  }

  <article class="card stack prompt" tabindex="-1">
    <QuestionIntro asking={story.asking}>
      <span class="muted">"In the book of {story.family_name}"</span>
    </QuestionIntro>
    <Prose class="words" text={story.words}/>
    <div><button on.click={await take_out()}>"Take it out of the book"</button></div>
  </article>
}

pub view LeftBehindLink() {
  live count = Server.left_behind.count()

  if @count is some(count) and count > 0 {
    <p>
      <a href="/left-behind">
        "{count.with_noun("story", "stories")} in the book of a family that you've left"
      </a>
    </p>
  }
}
