// Who lived in a question's place, when, and whether that makes them a witness.
import ../../share/ages { youngest_witness }
import ../../src/questions { Detail, Resident }
import ./pencil_mark { PencilMark }
import ./timeline { Axis, Infancy, Scale, Span }
import ./wording

// How many years the chart shows on each side of the question's.
const margin = 10

pub view Residents(question: Detail) {
  live first_year = Int(question.asking.first_year)
  live last_year = Int(question.asking.last_year else question.asking.first_year)
  live scale = Scale {
    first: @first_year - margin,
    last: min(@last_year + margin, question.this_year),
  }

  <div class="card timeline">
    <Axis scale={@scale}/>
    for resident in question.residents {
      <div class="lifeline" class.witness={resident.verdict is :witness(_)}>
        <p>
          <strong><a href="/visits/{resident.id}">{resident.name}</a></strong>
          <small>{explanation(resident)}</small>
          <PencilMark by={resident.pencilled_by}/>
        </p>
        <div class="track" aria-hidden="true">
          <Span class="asked-years" scale={@scale} first={@first_year} last={@last_year}/>
          for i, stay in resident.stays key i {
            last = stay.moved_out else question.this_year
            <Span class="stay" scale={@scale} first={stay.moved_in} last={last}/>
          }
          <Infancy scale={@scale} birth_year={resident.birth_year}/>
        </div>
      </div>
    }
    <p class="legend">
      <span><i class="asked-years"></i>"The years in question"</span>
      <span><i class="stay"></i>"Living in {question.asking.place}"</span>
      <span><i class="infancy"></i>"Under {youngest_witness}"</span>
    </p>
  </div>
}

fn explanation(resident: Resident) -> Text {
  match resident.verdict {
    :witness(year) if resident.has_forgotten => "There in {year}, but doesn't remember"
    :witness(year) => "There in {year}, aged {year - resident.birth_year}"
    :too_young => "Too young, born in {resident.birth_year}"
    :other_years => {
      periods = resident.stays.map(stay => wording.stay(stay.moved_in, stay.moved_out))
      "Only there {wording.all_of(periods)}"
    }
  }
}
