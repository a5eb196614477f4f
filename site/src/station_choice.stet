// Choosing a station by name.
import editing { Draft }
import locale
import /share/network { Network }

pub fn ids_by_name(listed: Network) -> List<Text> {
  var ids = listed.stations.keys()
  locale.sort_by(edit ids, id => listed.station_name(id))
  ids
}

pub view StationSelect(label: Str, listed: Network, edit id: Draft<Text>) {
  <div>
    <label>
      {label}
      <select value={edit @id} required>
        <option value="">"Choose a station"</option>
        for choice in ids_by_name(listed) {
          <option value={choice}>{listed.station_name(choice)}</option>
        }
      </select>
    </label>
  </div>
}
