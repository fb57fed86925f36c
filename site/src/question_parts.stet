// What the screens show of a question and its answers. Such text may run from the right, so a
// screen draws it with these views, which are the only ones that have to say so.
import editing { Draft }
import icons { Icon }
import ../../src/questions { Asking }
import ./layout { Field }
import ./place_field { PlaceField }
import ./wording

pub view WhereAndWhen(asking: Asking) {
  <span class="where-and-when"><Icon name={icons.map_pin}/>{wording.where_and_when(asking)}</span>
}

// The top of a card about one question. The children go beside its place and years.
pub view QuestionIntro(asking: Asking, link_id: Text? = none, children: view()) {
  <p class="row"><WhereAndWhen asking={asking}/>children()</p>
  <QuestionHeading asking={asking} link_id={link_id}/>
  <Background asking={asking}/>
}

// It links to the question's own screen if there's a `link_id`.
pub view QuestionHeading(asking: Asking, link_id: Text?) {
  <h2 dir="auto">
    if link_id is some(id) { <a href="/questions/{id}">{asking.text}</a> } else { {asking.text} }
  </h2>
}

// The heading of the question's own screen.
pub view QuestionTitle(asking: Asking) { <h1 dir="auto">{asking.text}</h1> }

pub view QuestionLink(asking: Asking, id: Text) {
  <a href="/questions/{id}" dir="auto">{asking.text}</a>
}

pub view Prose(text: Str, ...p) {<p class="prose" dir="auto" ...>{text}</p>}

pub view Background(asking: Asking) {
  if not asking.background.is_blank() {
    <blockquote class="prose background" dir="auto">{asking.background}</blockquote>
  }
}

pub view AskingFields(edit asking: Draft<Asking>) {
  <Field
    label="What do you want to know?"
    placeholder="What happened to the piano?"
    dir="auto"
    value={edit @asking.text}
    required
  />
  <div class="place-and-years">
    <PlaceField label="Where it happened" place={edit @asking.place}/>
    <Field
      label="From"
      inputmode="numeric"
      placeholder="Year"
      value={edit @asking.first_year}
      required
    />
    <Field label="To" inputmode="numeric" placeholder="Same year" value={edit @asking.last_year}/>
  </div>
  <div>
    <label>
      "The story so far"
      <textarea
        placeholder="What you've been told already. It may jog someone's memory."
        value={edit @asking.background}
      ></textarea>
    </label>
  </div>
}
