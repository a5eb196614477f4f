// Choosing a station by name.
import editing { Draft }
import locale
import widgets/combobox { Option }
import /share/network { Network }
import ./choices { Select }

pub fn ids_by_name(listed: Network) -> List<Text> {
  var ids = listed.stations.keys()
  locale.sort_by(edit ids, id => listed.station_name(id))
  ids
}

pub view StationSelect(label: Str, listed: Network, edit id: Draft<Text>) {
  live options = ids_by_name(listed).map(it => Option { value: it, label: listed.station_name(it) })

  <Select label={label} prompt="Choose a station" options={@options} id={edit @id}/>
}
