// What the scenes read off the page, or type into it, whichever family they use.
import server/scenarios { TestClient }

// The field for the first answer on a visit's screen.
pub const first_field = ".prompt:first-child textarea"

// The text of each of this person's screens that could show what the teller said to the question.
pub fn screens_of(person: TestClient, teller_id: Str, question_id: Str) -> List<Text> {
  paths = [
    "/",
    "/questions",
    "/questions?show=answered",
    "/questions/{question_id}",
    "/answers",
    "/book",
    "/family",
    "/visits/{teller_id}",
    "/pencilled/{teller_id}",
  ]
  tab = person.open_tab("/")
  paths.map(path => {
    tab.visit(path)
    tab.screen()
  })
}
