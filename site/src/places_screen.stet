// The places that the family has named, and which of those names are for the same one.
import extra/data_table { DataTable }
import ../../src/place_names { NamedPlace }
import ./layout { Shell }

view PlacesScreen() at "/places" in Shell {
  live gazetteer = await Server.place_names.gazetteer()
  live columns = [
    data_table.column("name", "Place"),
    data_table.column("same_as", "Another name for"),
    data_table.column("residents", "Relatives who lived there"),
    data_table.column("questions", "Questions"),
  ]
  live table = data_table.table(@gazetteer.places, place => place.name, @columns)

  <title>"Places"</title>
  <hgroup>
    <h1>"Places"</h1>
    <p>
      "Towns change their names, and families spell them their own way. An organizer can say that two names are one place, so that neither misses a witness."
    </p>
  </hgroup>
  if @gazetteer.may_link and @gazetteer.places.size > 1 { <LinkForm places={@gazetteer.places}/> }
  <DataTable table={@table} label="Places">
    view cell(place, field) {
      if field == "same_as" {
        <SameAs place={place} may_link={@gazetteer.may_link}/>
      } else {
        "{@table.cell_text(place, field)}"
      }
    }
  </DataTable>
}

view SameAs(place: NamedPlace, may_link: Bool) {
  main_name = place.same_as else return

  <span class="row">
    <span>{main_name}</span>
    if may_link {
      <button
        class="small"
        aria-label="Separate {place.name} from {main_name}"
        on.click={await Server.place_names.separate(place.name)}
      >
        "Separate"
      </button>
    }
  </span>
}

view LinkForm(places: List<NamedPlace>) {
  <form
    class="card row link-places"
    on.submit={
      await Server.place_names.link(form)
      form.reset()
    }
  >
    <PlaceSelect name="other" aria-label="The other name" places={places}/>
    <span>"is another name for"</span>
    <PlaceSelect name="main" aria-label="The main name" places={places}/>
    <button class="primary">"Count them as one"</button>
  </form>
}

view PlaceSelect(places: List<NamedPlace>, ...select) {
  <div>
    <select required ...>
      <option value="">"Choose a place"</option>
      for place in places if place.same_as is none key place.name {
        <option value={place.name}>{place.name}</option>
      }
    </select>
  </div>
}
