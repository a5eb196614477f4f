// The radio stations, and which others each can reach.
import editing { Draft }
import fields
import extra/data_table { column }
import widgets/combobox { Option }
import /share/network { Network, Station, observatory }
import /share/relays
import /src/stations
import ../forms/choices { Picker }
import ../forms/dialogs { FormButtons }
import ../layout { Field }
import ./editable_list { Badge, EditableList, Editor, RemoveButton }

// `hops` is with every station on.
data Row { id: Text, name: Text, reaches: Text, sensors: Int, hops: Int? }

Row is fields.Fields

fn rows_of(listed: Network) -> List<Row> {
  hops = relays.trace_hops(listed, [])
  listed.stations.keys().map(id => Row {
    id,
    name: listed.stations[id].name,
    reaches: listed.stations[id].reaches.map(next => listed.station_name(next)).join(", "),
    sensors: listed.sensors.count((_, sensor) => sensor.station_id == id),
    hops: hops.get(id),
  })
}

fn badge_of(row: Row, field: Str) -> Badge? {
  if field != "hops" or row.hops is not none { return none }
  Badge { label: "No route", tone: "danger" }
}

pub view StationList(listed: Network, may_edit: Bool) {
  var editor = Editor.closed
  live columns = [
    column("name", "Station", cell_class: "wrap"),
    column("reaches", "Reaches", cell_class: "wrap"),
    column("sensors", "Sensors"),
    column("hops", "Hops to the observatory"),
  ]

  <EditableList
    listing={:stations}
    rows={rows_of(listed)}
    id_of={row => row.id}
    columns={@columns}
    badge_of={badge_of}
    may_edit={may_edit}
    editor={edit @editor}
  >
    view new_form() {
      <NewStation listed={listed} on.close={@editor = :closed}/>
    }
    view edit_form(id) {
      saved = listed.stations.get(id) else return
      <EditStation listed={listed} id={id} saved={saved} on.close={@editor = :closed}/>
    }
  </EditableList>
}

view NewStation(listed: Network, on.close) {
  var draft = Draft<Station>.blank()

  <form
    edits={edit @draft}
    key={1}
    on.submit={
      _ = await Server.stations.add(form)
      on.close()
    }
  >
    <StationFields listed={listed} id="" station={edit @draft}/>
    <FormButtons on.cancel={on.close()}/>
  </form>
}

view EditStation(listed: Network, id: Text, saved: Station, on.close) {
  var draft = Draft.of(saved)

  <form
    edits={edit @draft}
    key={id}
    on.submit={
      await Server.stations.update(id, form)
      on.close()
    }
  >
    <StationFields listed={listed} id={id} station={edit @draft}/>
    <FormButtons on.cancel={on.close()}>
      <RemoveButton
        name={saved.name}
        saved={saved}
        on.remove={await Server.stations.remove(id, value)}
      />
    </FormButtons>
  </form>
}

view StationFields(listed: Network, id: Str, edit station: Draft<Station>) {
  live others = [Text(observatory)] + listed.stations.keys().filter(other => other != id)

  <Field label="Name" value={edit @station.name} required/>
  <div class="pair">
    <Field
      label="Latitude (°N)"
      inputmode="decimal"
      placeholder="63.66"
      value={edit @station.north}
      required
    />
    <Field
      label="Longitude (°W)"
      inputmode="decimal"
      placeholder="19.32"
      value={edit @station.west}
      required
    />
  </div>
  <Picker
    label="Reaches"
    hint="Where it can send readings. A link works one way."
    options={@others.map(other => Option { value: other, label: listed.station_name(other) })}
    ids={edit @station.reaches}
  />
}
