// A family for the scenes to use. Who witnessed each question was worked out by hand.
import server/scenarios { TestClient }
import ./family { founder, let_in }
import ./lives { lived, was_born }
import ./questions { asked }

pub data Lewins {
  sam: TestClient,   // the organizer, and a volunteer
  maya: TestClient,  // a volunteer
  rosa: TestClient,
  leo: TestClient,
  ida: TestClient,
  asked: Questions,
}

// Each question's id, with its witnesses beside it.
pub data Questions {
  piano: Text,    // Rosa. Leo was four, and Ida wasn't born.
  leaving: Text,  // Rosa and Leo
  lodger: Text,   // Rosa
  wedding: Text,  // Rosa, Leo and Ida
  shop: Text,     // Leo and Ida. Rosa had left.
  letters: Text,  // Ida
  farm: Text,     // nobody
}

pub fn lewins() -> Lewins {
  sam = founder("Sam")
  (maya, rosa) = (let_in(sam, "Maya"), let_in(sam, "Rosa"))
  (leo, ida) = (let_in(sam, "Leo"), let_in(sam, "Ida"))
  for volunteer in [copy sam, copy maya] { volunteer.send(Server.lives.set_volunteering(true)) }

  was_born(sam, 1998, "Grandma Hanna's grandson")
  lived(sam, "Leeds", 1998)
  was_born(rosa, 1936, "Grandma's older sister")
  lived(rosa, "Kraków", 1936, 1948)
  lived(rosa, "Leeds", 1948, 1962)
  lived(rosa, "Brighton", 1962)
  was_born(leo, 1941, "Grandma's cousin")
  lived(leo, "Kraków", 1941, 1957)
  lived(leo, "Leeds", 1957)
  was_born(ida, 1949, "Grandma's baby sister")
  lived(ida, "Leeds", 1949, 1971)
  lived(ida, "Toronto", 1971)

  Lewins { asked: ask_all(sam), sam, maya, rosa, leo, ida }
}

fn ask_all(sam: TestClient) -> Questions {
  about_the_piano = "We had a piano, and then one day we didn't. Nobody would ever tell me why."
  Questions {
    piano: asked(sam, "What happened to the piano?", "Kraków", 1943, 1945, about_the_piano),
    leaving: asked(sam, "Why did the family leave?", "Kraków", 1947, 1948),
    lodger: asked(sam, "Who was the lodger in the attic?", "Leeds", 1950, 1953),
    wedding: asked(sam, "Who sang at Grandma's wedding?", "Leeds", 1961, 1961),
    shop: asked(sam, "Why did the shop close?", "Leeds", 1966, 1968),
    letters: asked(sam, "Who kept Grandpa's letters?", "Toronto", 1975, 1980),
    farm: asked(sam, "Whose farm is in the photograph?", "Tarnów", 1938, 1939),
  }
}
