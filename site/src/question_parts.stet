// What several screens show of a question.
import editing { Draft }
import icons { Icon }
import ../../src/questions { Asking }
import ./layout { Field }
import ./place_field { PlaceField }
import ./wording

pub view WhereAndWhen(asking: Asking) {
  <span class="where-and-when"><Icon name={icons.map_pin}/>{wording.where_and_when(asking)}</span>
}

pub view Background(asking: Asking) {
  if not asking.background.is_blank() {
    <blockquote class="prose background" dir="auto">{asking.background}</blockquote>
  }
}

pub view AskingFields(edit asking: Draft<Asking>) {
  <Field
    label="What do you want to know?"
    placeholder="What happened to the piano?"
    dir="auto"
    value={edit @asking.text}
    required
  />
  <div class="place-and-years">
    <PlaceField label="Where it happened" place={edit @asking.place}/>
    <Field
      label="From"
      inputmode="numeric"
      placeholder="Year"
      value={edit @asking.first_year}
      required
    />
    <Field label="To" inputmode="numeric" placeholder="Same year" value={edit @asking.last_year}/>
  </div>
  <div>
    <label>
      "The story so far"
      <textarea
        placeholder="What you've been told already. It may jog someone's memory."
        value={edit @asking.background}
      ></textarea>
    </label>
  </div>
}
