// The painted face of a wheel, drawn around the origin of an <svg>.
import math { tau }
import ../rules/rim { Arc, Rim }
import ../rules/weather { Weather }
import ./symbols { WeatherIcon }

pub const degrees_per_slot = 3.6

const face_radius = 50.0
const smallest_labeled_wedge = 6

// A point at some distance from the hub, and some slots clockwise from the top.
fn point(slots: F64, radius: F64) -> Text {
  angle = tau * slots / 100.0
  "{(radius * angle.sin()).round_to(2) + 0.0} {(-radius * angle.cos()).round_to(2) + 0.0}"
}

fn middle(arc: Arc) -> F64 { F64(arc.start) + F64(arc.size) / 2.0 }

fn emblem_scale(arc: Arc) -> F64 { F64(min(arc.size, 10)) / 16.0 }

// The edge is drawn in two halves, since one SVG arc can't make a whole circle.
fn outline(arc: Arc) -> Text {
  curve = "A{face_radius} {face_radius} 0 0 1"
  start = point(F64(arc.start), face_radius)
  end = point(F64(arc.start + arc.size), face_radius)
  "M0 0 L{start} {curve} {point(middle(arc), face_radius)} {curve} {end} Z"
}

pub view Face(rim: Rim) {
  <g>
    <circle class="frame" r="55"/>
    <circle class="notches" r="52.5" pathLength="100"/>
    for arc in rim.arcs() {
      <g data-weather={arc.weather.name}>
        <path class="wedge" d={outline(arc)}/>
        if arc.size >= smallest_labeled_wedge {
          <g
            class="emblem"
            transform="translate({point(middle(arc), 34.0)}) scale({emblem_scale(arc)}) translate(-12 -12)"
          >
            <WeatherIcon weather={arc.weather}/>
          </g>
        }
      </g>
    }
    <circle class="shade" r="48.5"/>
    for peg in rim.pegs() {
      <g transform="rotate({F64(peg) * degrees_per_slot})">
        <line class="spoke" y2="-50"/>
        <circle class="peg" cy="-51" r="3.6"/>
      </g>
    }
  </g>
}

// The hub shows whose wheel it is, and stays upright while the face turns.
pub view Hub(weather: Weather) {
  <g class="hub" data-weather={weather.name}>
    <circle r="14"/>
    <g transform="scale(0.68) translate(-12 -12)"><WeatherIcon weather={weather}/></g>
  </g>
}
