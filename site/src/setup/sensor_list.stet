// The sensors, where each is wired, and what it watches.
import calls
import editing { Draft }
import fields
import extra/data_table { column }
import widgets/combobox { Option }
import /share/network { Instrument, Network, Sensor }
import /src/sensors
import ../forms/choices { Picker }
import ../forms/dialogs { AddButton, FormButtons, FormDialog }
import ../forms/station_choice { StationSelect }
import ../layout { Field }
import ./parts { Editor, NameCell, RemoveButton }

data Row { id: Text, name: Text, instrument: Text, station: Text, watches: Text }

Row is fields.Fields

fn rows_of(listed: Network) -> List<Row> {
  listed.sensors.map((id, sensor) => Row {
    id,
    name: sensor.name,
    instrument: sensor.instrument.label,
    station: listed.station_name(sensor.station_id),
    watches: listed.watched_by(sensor).join(", "),
  })
}

pub view SensorList(listed: Network, may_edit: Bool) {
  var editor = Editor.closed
  live columns = [
    column("name", "Sensor", cell_class: "wrap"),
    column("instrument", "Instrument"),
    column("station", "Station", cell_class: "wrap"),
    column("watches", "Watches", cell_class: "wrap"),
  ]
  live table = data_table.table(rows_of(listed), row => row.id, @columns, default_sort: "name")

  <div class="row">
    <data_table.Search table={@table}/>
    if may_edit {
      <AddButton label="Add a sensor" on.click={@editor = :adding}/>
    }
  </div>
  <data_table.Table table={@table} label="Sensors" empty="No sensors are listed yet.">
    view cell(row, field) {
      match field {
        "name" => <NameCell
          name={row.name}
          may_edit={may_edit}
          on.open={@editor = :editing(row.id)}
        />
        else => "{@table.cell_text(row, field)}"
      }
    }
  </data_table.Table>
  <data_table.Footer table={@table}/>
  if @editor is :adding {
    <NewSensor listed={listed} on.close={@editor = :closed}/>
  }
  if @editor is :editing(id) and listed.sensors.get(id) is some(saved) {
    <EditSensor listed={listed} id={id} saved={saved} on.close={@editor = :closed}/>
  }
}

view NewSensor(listed: Network, on.close) {
  var draft = Draft<Sensor>.blank()

  <FormDialog title="New sensor" on.close={on.close()}>
    <form
      edits={edit @draft}
      key={1}
      on.submit={
        _ = await Server.sensors.add(form)
        on.close()
      }
    >
      <SensorFields listed={listed} sensor={edit @draft}/>
      <FormButtons on.cancel={on.close()}/>
    </form>
  </FormDialog>
}

view EditSensor(listed: Network, id: Text, saved: Sensor, on.close) {
  var draft = Draft.of(saved)
  live decision = calls.deciding_on(saved)

  <FormDialog title={saved.name} on.close={on.close()}>
    <form
      edits={edit @draft}
      key={id}
      on.submit={
        await Server.sensors.update(id, form)
        on.close()
      }
    >
      <SensorFields listed={listed} sensor={edit @draft}/>
      <FormButtons on.cancel={on.close()}>
        <RemoveButton
          name={saved.name}
          on.remove={await Server.sensors.remove(id, @decision.seen)}
        />
      </FormButtons>
    </form>
  </FormDialog>
}

view SensorFields(listed: Network, edit sensor: Draft<Sensor>) {
  <Field label="Name" value={edit @sensor.name} required/>
  <div class="pair">
    <label>
      "Instrument"
      <select value={edit @sensor.instrument}>
        for instrument in Instrument.all {
          <option value={instrument.name}>{instrument.label}</option>
        }
      </select>
    </label>
    <StationSelect label="Wired to" listed={listed} id={edit @sensor.station_id}/>
  </div>
  <Picker
    label="Volcanoes watched"
    hint="It counts once for each of these."
    options={listed.volcanoes.map((id, volcano) => Option { value: id, label: volcano.name })}
    ids={edit @sensor.volcano_ids}
  />
}
