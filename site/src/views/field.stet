// The map on which she chooses where to drill.
import browser
import icons { Icon }
import ../expedition
import ../paint/chart { Spot }
import ../paint/color { hex }
import ../rig
import ../space { Point }
import ../survey/crown { Leg }
import ./canvases { open_studio, show_picture }

table step_for(key: Str) -> Point? {
  "ArrowUp"    => Point { x: 0.0, y: 20.0 }
  "ArrowDown"  => Point { x: 0.0, y: -20.0 }
  "ArrowLeft"  => Point { x: -20.0, y: 0.0 }
  "ArrowRight" => Point { x: 20.0, y: 0.0 }
  else         => none
}

pub fn nudge_rig(event: KeyEvent) {
  if event.ctrl or event.meta or event.alt { return }
  step = step_for(event.key) else return
  event.prevent_default()
  rig.move_to((rig.place else rig.vent).plus(step))
}

fn place_rig(event: PointerEvent) {
  rig.move_to(rig.field.point_at(Spot {
    left: event.x / event.width * 100.0,
    top: event.y / event.height * 100.0,
  }))
}

pub view FieldMap() {
  <div class="field-map">
    <canvas
      role="img"
      aria-label="Map of the land around the vent"
      on.mount={show_picture(element, open_studio().map(rig.field, 1000))}
      on.pointerup={if event.button == 0 { place_rig(event) }}
    ></canvas>
    <svg viewBox="0 0 100 100" aria-hidden="true">
      if rig.section is some(section) {
        from = rig.field.spot_of(section.point_at(0, 0))
        to = rig.field.spot_of(section.point_at(section.length(), 0))
        <line class="cut" x1={from.left} y1={from.top} x2={to.left} y2={to.top}/>
      }
      for leg in rig.trail?.legs else [] {
        if leg.length() > 0.0 { <Arrow leg={leg}/> }
      }
      <path class="scale" d="M 4 95 v 1 h {20_000.0 / rig.field.span} v -1"/>
      <text x="4" y="93.8">"200 m"</text>
      <text x="96" y="7" text-anchor="end">"N ↑"</text>
    </svg>
    <Marker place={rig.vent} class="vent"><Icon name={icons.circle_dot}/></Marker>
    if rig.guess is some(end) {
      <Marker place={end} class="guess"><Icon name={icons.gem}/></Marker>
    }
    for index, hole in expedition.drilling.holes key index {
      <Marker place={hole.place()} class="hole">"{index + 1}"</Marker>
    }
    if rig.place is some(place) {
      <Marker place={place} class="rig" class.turning={rig.drill.running}>""</Marker>
    }
    <Caption place={rig.vent} away_from={rig.guess else rig.vent}>"Vent"</Caption>
    if rig.guess is some(end) {
      <Caption place={end} away_from={rig.vent}>"Crown?"</Caption>
    }
  </div>
}

view Marker(place: Point, children: view(), ...span) {
  spot = rig.field.spot_of(place)
  <span class="marker placed" style.left="{spot.left}%" style.top="{spot.top}%" ...>
    children()
  </span>
}

// A caption lies over the markers, and outside the ring of a rig that's on its own. It's on the
// side away from the other caption, unless that would take it off the map.
view Caption(place: Point, away_from: Point, children: view()) {
  spot = rig.field.spot_of(place)
  is_above = if 10.0 < spot.top < 90.0 { place.y > away_from.y } else { spot.top > 50.0 }

  <small
    class="caption"
    class.above={is_above}
    style.left="{spot.left}%"
    style.top="{spot.top}%"
    style.translate="{-spot.left}%"
  >
    children()
  </small>
}

view Arrow(leg: Leg) {
  from = rig.field.spot_of(leg.from)
  shaft = leg.length() / rig.field.span * 100.0 - 4.6
  color = hex(leg.feature.color)

  <path
    class="arrow"
    d="M -0.55 0 v {-shaft} h -1.1 l 1.65 -3 l 1.65 3 h -1.1 V 0 Z"
    fill="rgb({color.red} {color.green} {color.blue})"
    transform="translate({from.left} {from.top}) rotate({leg.to.minus(leg.from).bearing().to_degrees()})"
  />
}
