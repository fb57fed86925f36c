// The family that the scenes about entries, notes and cards share.
import calls { Seen }
import server/scenarios { TestClient }
import ./cards { joined_by_card, make_card }
import ./entries { pencil_in }
import ./family { founder, let_in }
import ./lives { Cue, Stay, lived, was_born }
import ./answers
import ./book
import ./overview
import ./questions { asked, saved_asking }
import ./visits

// Sam is the organizer, Maya is a volunteer, and Ida lived in Kraków from her birth in 1941 to
// 1957. Maya has pencilled in Rosa, who lived there from her birth in 1936 to 1948.
pub data Krakow {
  sam: TestClient,
  maya: TestClient,
  ida: TestClient,
  entry_id: Text,
  flood: Text,    // Nobody witnessed it. Rosa was four.
  piano: Text,    // Rosa
  leaving: Text,  // Rosa and Ida
}

pub fn krakow() -> Krakow {
  sam = founder("Sam")
  (maya, ida) = (let_in(sam, "Maya"), let_in(sam, "Ida"))
  maya.send(Server.lives.set_volunteering(true))
  was_born(ida, 1941)
  lived(ida, "Kraków", 1941, 1957)
  entry_id = pencil_in(maya, "Rosa", 1936)
  maya.send(
    Server.lives.add_home(Stay { place: "Kraków", moved_in: 1936, moved_out: 1948 }, entry_id)
  )
  Krakow {
    flood: asked(sam, "The flood?", "Kraków", 1940, 1940),
    piano: asked(sam, "The piano?", "Kraków", 1943, 1945),
    leaving: asked(sam, "The leaving?", "Kraków", 1947, 1948),
    sam,
    maya,
    ida,
    entry_id,
  }
}

// Each suggested visit, as in "Rosa: The piano? The leaving?".
pub fn Krakow.suggested(self) -> List<Text> {
  today = @sam.send(Server.overview.today()) else panic("Sam is in the family")
  today.suggestions.map(visit => {
    "{visit.teller.name}: {visit.covers.map(it => Text(it.asking.text)).join(" ")}"
  })
}

pub fn Krakow.names(self) -> List<Text> {
  @sam.send(Server.family.roster()).people.map(person => copy person.teller.name).sorted()
}

// Maya plans a visit to Rosa, and writes down what happened to the piano.
pub fn Krakow.take_note(self) {
  @maya.send(Server.visits.plan(@entry_id, none))
  @maya.send(Server.answers.write(@entry_id, @piano, "Sold for flour."))
}

// Has `person` say whether the relative with this id has forgotten the leaving.
pub fn Krakow.mark_leaving(self, person: TestClient, id: Str, is_forgotten: Bool) {
  asking = saved_asking(@sam, @leaving)
  cue = Seen.of(Cue { question_id: @leaving, asking })
  person.send(Server.lives.set_forgotten(cue, is_forgotten, Text(id)))
}

pub fn Krakow.screens_of(self, person: TestClient) -> List<Text> {
  paths = [
    "/",
    "/questions",
    "/questions/{@piano}",
    "/answers",
    "/book",
    "/family",
    "/visits/{@entry_id}",
    "/pencilled/{@entry_id}",
  ]
  tab = person.open_tab("/")
  paths.map(path => {
    tab.visit(path)
    tab.screen()
  })
}

// Each story, as in "Rosa to Maya: Sold for flour."
pub fn Krakow.book(self) -> List<Text> {
  told = @sam.send(Server.book.chapters()).flat_map(chapter => copy chapter.entries)
  told.map(it => "{it.teller} to {it.interviewer}: {it.words}")
}

// Sam makes a card, and a visitor uses it.
pub fn Krakow.rosa_joins(self) -> TestClient {
  joined_by_card(make_card(@sam, @entry_id), "rosa36")
}
