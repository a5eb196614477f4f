// Draws the network on a map of Iceland.
import extra/zoomable { Zoom, Zoomable }
import /share/planning { Plan }
import ./geometry { Point }
import ./iceland
import ./picture { Link, Marker, Symbol }

// The drawing has about one unit to a pixel, so that names can be read on a phone.
fn size_for_window() -> Point {
  width = F64((Window.size().0 - 32).clamp(300, 790))
  Point { x: width, y: max(width * 0.7, 320.0) }
}

// `selected` is a station's id, or "".
pub view NetworkMap(plan: Plan, day: Int, selected: Str, on.select: Text) {
  var size = size_for_window()
  var zoom = Zoom.new()
  live projection = picture.projection_for(plan.network, @size)
  live markers = picture.markers(plan, day, @projection)
  live offsets = geometry.place_names(@markers.map(it => (it.at, it.name)), @size.x, @zoom.scale)
  live bottom_first = List
    .filled_by(@markers.size, i => (@markers[i], @offsets[i]))
    .sorted_by(((marker, _)) => marker.symbol.layer)

  // Symbols keep their size as the map is enlarged, so zooming in pulls a crowd apart.
  live shrink = 1.0 / @zoom.scale

  task follow_window {
    loop {
      await Window.wait_for(["resize"])
      @size = size_for_window()
    }
  }

  <figure class="map">
    <Zoomable label="Map of the network" zoom={edit @zoom}>
      <svg viewBox="0 0 {@size.x} {@size.y}" class="drawing">
        <g stroke-width={@shrink}>
          <path class="land" d={@projection.outline(iceland.coast)}/>
          <path class="land" d={@projection.outline(iceland.heimaey)}/>
          for i, cap in iceland.ice_caps key i {
            <path class="ice" d={@projection.outline(cap)}/>
          }
        </g>
        for i, link in picture.links(plan, day, @projection, selected) key i {
          <RadioLink link={link} shrink={@shrink}/>
        }
        for (marker, offset) in @bottom_first key marker.id {
          <g transform="translate({marker.at.x} {marker.at.y}) scale({@shrink})">
            <Place
              marker={marker}
              offset={offset}
              is_selected={marker.id == selected}
              on.select={on.select(marker.id)}
            />
          </g>
        }
      </svg>
    </Zoomable>
    <Legend/>
  </figure>
}

view RadioLink(link: Link, shrink: F64) {
  live middle = Point { x: (link.from.x + link.to.x) / 2.0, y: (link.from.y + link.to.y) / 2.0 }
  live degrees = (link.to.y - link.from.y).atan2(link.to.x - link.from.x).to_degrees()

  <g class="radio {link.traffic.name}" role="img" aria-label={link.name}>
    <line
      x1={link.from.x}
      y1={link.from.y}
      x2={link.to.x}
      y2={link.to.y}
      stroke-width={shrink * if link.traffic is :traced { 3.5 } else { 1.4 }}
    />
    <path
      d="M2 -4 L10 0 L2 4 Z"
      transform="translate({@middle.x} {@middle.y}) rotate({@degrees}) scale({shrink})"
    />
  </g>
}

view Place(marker: Marker, offset: Point?, is_selected: Bool, on.select) {
  live is_station = marker.symbol.is_station()

  <g
    class="place {marker.symbol.name}"
    role={if @is_station { "button" } else { "img" }}
    tabindex={if @is_station { 0 }}
    aria-label={marker.label()}
    on.click={if @is_station { on.select() }}
    on.keydown.enter={on.select()}
  >
    if is_selected { <circle class="halo" r="15"/> }
    if marker.has_allowance { <circle class="allowance" r="15"/> }
    <Glyph symbol={marker.symbol} sensors={marker.sensors}/>
    if marker.failed_sensors > 0 { <FailedSensor/> }
    if offset is some(at) {
      <text class="name" x={at.x} y={at.y}>{marker.name}</text>
    }
  </g>
}

view Glyph(symbol: Symbol, sensors: Int = 0) {
  match symbol {
    :observatory => <path class="shape" d="M-9 9 V-2 L0 -11 L9 -2 V9 Z"/>
    :volcano | :short_volcano => <path class="shape" d="M-11 7 L-3 -9 H3 L11 7 Z"/>
    :failed => {
      <path class="shape" d="M0 -13 L13 0 L0 13 L-13 0 Z"/>
      <path class="cross" d="M0 -6 V1 M0 5.5 V5.6"/>
    }
    :off => {
      <circle class="shape" r="10"/>
      <path class="cross" d="M-4 -4 L4 4 M-4 4 L4 -4"/>
    }
    :connected | :cut_off => {
      <circle class="shape" r={if sensors > 0 { 9 } else { 6 }}/>
      if sensors > 0 { <text class="sensors">"{sensors}"</text> }
    }
  }
}

// Goes on a station's shoulder.
view FailedSensor() {
  <path class="failed-sensor" d="M8 -13 L14 -7 L8 -1 L2 -7 Z"/>
}

view Legend() {
  <figcaption>
    for symbol in [Symbol.connected, Symbol.off, Symbol.failed, Symbol.cut_off, Symbol.volcano] {
      <span>
        <svg viewBox="-13 -13 26 26" class={symbol.name} aria-hidden="true">
          <Glyph symbol={symbol}/>
        </svg>
        {symbol.label}
      </span>
    }
    <span>
      <svg viewBox="-13 -13 28 26" aria-hidden="true">
        <Glyph symbol={:connected}/><FailedSensor/>
      </svg>
      "Has a failed sensor"
    </span>
    <span>
      <svg viewBox="-17 -17 34 34" class="volcano" aria-hidden="true">
        <circle class="allowance" r="15"/><Glyph symbol={:volcano}/>
      </svg>
      "Under an allowance"
    </span>
    <span>"A number is a station's sensors, and a dashed link carries nothing."</span>
  </figcaption>
}
