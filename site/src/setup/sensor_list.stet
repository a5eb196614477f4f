// The sensors, where each is wired, and what it watches.
import editing { Draft }
import fields
import extra/data_table { column }
import widgets/combobox { Option }
import /share/network { Instrument, Network, Sensor }
import /src/sensors
import ../forms/choices { Picker }
import ../forms/dialogs { FormButtons }
import ../forms/station_choice { StationSelect }
import ../layout { Field }
import ./editable_list { EditableList, Editor, RemoveButton }

data Row { id: Text, name: Text, instrument: Text, station: Text, watches: Text }

Row is fields.Fields

fn rows_of(listed: Network) -> List<Row> {
  listed.sensors.map((id, sensor) => Row {
    id,
    name: sensor.name,
    instrument: sensor.instrument.label,
    station: listed.station_name(sensor.station_id),
    watches: listed.watched_by(sensor).join(", "),
  })
}

pub view SensorList(listed: Network, may_edit: Bool) {
  var editor = Editor.closed
  live columns = [
    column("name", "Sensor", cell_class: "wrap"),
    column("instrument", "Instrument"),
    column("station", "Station", cell_class: "wrap"),
    column("watches", "Watches", cell_class: "wrap"),
  ]

  <EditableList
    listing={:sensors}
    rows={rows_of(listed)}
    id_of={row => row.id}
    columns={@columns}
    badge_of={(_, _) => none}
    may_edit={may_edit}
    editor={edit @editor}
  >
    view new_form() {
      <NewSensor listed={listed} on.close={@editor = :closed}/>
    }
    view edit_form(id) {
      saved = listed.sensors.get(id) else return
      <EditSensor listed={listed} id={id} saved={saved} on.close={@editor = :closed}/>
    }
  </EditableList>
}

view NewSensor(listed: Network, on.close) {
  var draft = Draft<Sensor>.blank()

  <form
    edits={edit @draft}
    key={1}
    on.submit={
      _ = await Server.sensors.add(form)
      on.close()
    }
  >
    <SensorFields listed={listed} sensor={edit @draft}/>
    <FormButtons on.cancel={on.close()}/>
  </form>
}

view EditSensor(listed: Network, id: Text, saved: Sensor, on.close) {
  var draft = Draft.of(saved)

  <form
    edits={edit @draft}
    key={id}
    on.submit={
      await Server.sensors.update(id, form)
      on.close()
    }
  >
    <SensorFields listed={listed} sensor={edit @draft}/>
    <FormButtons on.cancel={on.close()}>
      <RemoveButton
        name={saved.name}
        saved={saved}
        on.remove={await Server.sensors.remove(id, value)}
      />
    </FormButtons>
  </form>
}

view SensorFields(listed: Network, edit sensor: Draft<Sensor>) {
  <Field label="Name" value={edit @sensor.name} required/>
  <div class="pair">
    <label>
      "Instrument"
      <select value={edit @sensor.instrument}>
        for instrument in Instrument.all {
          <option value={instrument.name}>{instrument.label}</option>
        }
      </select>
    </label>
    <StationSelect label="Wired to" listed={listed} id={edit @sensor.station_id}/>
  </div>
  <Picker
    label="Volcanoes watched"
    hint="It counts once for each of these."
    options={listed.volcanoes.map((id, volcano) => Option { value: id, label: volcano.name })}
    ids={edit @sensor.volcano_ids}
  />
}
