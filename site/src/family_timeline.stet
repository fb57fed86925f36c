// A chart of where everyone in the family lived, and when.
import ../../src/lifelines { Lifeline, Lifelines }
import ../../src/lives { Stay }
import ./pencil_mark { PencilMark }
import ./timeline { Axis, Infancy, Scale, Span }
import ./wording

pub view FamilyTimeline(lifelines: Lifelines) {
  eldest = lifelines.people.first() else return
  scale = Scale { first: eldest.birth_year - eldest.birth_year % 10, last: lifelines.this_year }

  <div class="card timeline">
    <h2>"Who was where"</h2>
    <Axis scale={scale}/>
    for person in lifelines.people { <LifelineRow person={person} scale={scale}/> }
    <p class="legend"><span><i class="infancy"></i>"Too young to remember"</span></p>
    <details>
      <summary>"The same as a list"</summary>
      <div class="stays">
        for person in lifelines.people {
          <div>
            <h3>{person.name}</h3>
            <PencilMark by={person.pencilled_by}/>
            <ul>
              for i, stretch in person.stretches key i { <li>{described(stretch.stay)}</li> }
            </ul>
          </div>
        }
      </div>
    </details>
  </div>
}

fn described(stay: Stay) -> Text {
  "{stay.place}, {wording.stay(stay.moved_in, stay.moved_out)}"
}

view LifelineRow(person: Lifeline, scale: Scale) {
  <div class="lifeline">
    <p>
      <strong>{person.name}</strong>
      <small>"Born in {person.birth_year}"</small>
      <PencilMark by={person.pencilled_by}/>
    </p>
    <div class="track">
      for i, stretch in person.stretches key i {
        stay = stretch.stay
        <Span
          class="stay place-{stretch.place_number % 8}"
          role="img"
          title={described(stay)}
          scale={scale}
          first={stay.moved_in}
          last={stay.moved_out else scale.last}
        >
          <span>{stay.place}</span>
        </Span>
      }
      <Infancy scale={scale} birth_year={person.birth_year}/>
    </div>
  </div>
}
