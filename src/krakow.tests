// The family that the scenes about entries, notes and cards share.
import calls { Seen }
import server/scenarios { TestClient }
import ./cards { joined_by_card, make_card }
import ./entries { pencil_in }
import ./family { founder, let_in }
import ./lives { Cue, Stay, lived, was_born }
import ./answers
import ./questions { asked, saved_asking }
import ./visits

// Sam is the organizer, Maya is a volunteer, and Ida lived in Kraków from her birth in 1941 to
// 1957. Maya has pencilled in Rosa, who lived there from her birth in 1936 to 1948.
pub data Krakow {
  sam: TestClient,
  maya: TestClient,
  ida: TestClient,
  entry_id: Text,
  flood: Text,    // Nobody witnessed it. Rosa was four.
  piano: Text,    // Rosa
  leaving: Text,  // Rosa and Ida
}

pub fn krakow() -> Krakow {
  sam = founder("Sam")
  (maya, ida) = (let_in(sam, "Maya"), let_in(sam, "Ida"))
  maya.send(Server.lives.set_volunteering(true))
  was_born(ida, 1941)
  lived(ida, "Kraków", 1941, 1957)
  entry_id = pencil_in(maya, "Rosa", 1936)
  maya.send(
    Server.lives.add_home(Stay { place: "Kraków", moved_in: 1936, moved_out: 1948 }, entry_id)
  )
  Krakow {
    flood: asked(sam, "The flood?", "Kraków", 1940, 1940),
    piano: asked(sam, "The piano?", "Kraków", 1943, 1945),
    leaving: asked(sam, "The leaving?", "Kraków", 1947, 1948),
    sam,
    maya,
    ida,
    entry_id,
  }
}

pub fn Krakow.names(self) -> List<Text> {
  @sam.send(Server.family.roster()).people.map(person => copy person.teller.name).sorted()
}

// Maya plans a visit to Rosa, and writes down what happened to the piano.
pub fn Krakow.take_note(self) {
  @maya.send(Server.visits.plan(@entry_id, none))
  @maya.send(Server.answers.write(@entry_id, @piano, "Sold for flour."))
}

// Has `person` say whether the relative with this id has forgotten the leaving.
pub fn Krakow.mark_leaving(self, person: TestClient, id: Str, is_forgotten: Bool) {
  asking = saved_asking(@sam, @leaving)
  cue = Seen.of(Cue { question_id: @leaving, asking })
  person.send(Server.lives.set_forgotten(cue, is_forgotten, Text(id)))
}

// Sam makes a card, and a visitor uses it.
pub fn Krakow.rosa_joins(self) -> TestClient {
  joined_by_card(make_card(@sam, @entry_id), "rosa36")
}
