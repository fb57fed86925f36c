// The field for a place, which both a home and a question have.
import editing { Draft }
import text_search
import widgets/combobox
import ../../src/place_names
import ../../src/places { PlaceName }

// Offers the family's places, since a new spelling of one would match nobody.
pub view PlaceField(label: Str, edit place: Draft<PlaceName>) {
  live known = Server.place_names.known()
  live typed = @place.text()
  live offered = (@known else []).filter(name => text_search.contains(name, @typed.trim()))

  <div>
    <label>
      {label}
      <combobox.Combobox
        text={@typed}
        options={@offered}
        no_options=""
        placeholder="A town, a village or a farm"
        required
        form-part={edit @place}
        on.input={editing.enter(edit @place, value)}
        on.pick={editing.enter(edit @place, value)}
      >
        view row(name) { {name} }
      </combobox.Combobox>
    </label>
  </div>
}
