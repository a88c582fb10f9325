// The three places where the next bounce can come down. Each lights up while its window is open.
import ../rules/landing { Landing, Press }
import ./pose { arc_height, ground_y, x_of }
import ./shot { Shot }

// The path of the pogo stick's tip. A quadratic curve rises half as far as its control point.
fn arc(from: Landing, to: Landing) -> Text {
  (start, end) = (x_of(from.spot), x_of(to.spot))
  top = ground_y - 2.0 * arc_height(to.stride)
  "M {start} {ground_y} Q {(start + end) / 2.0} {top} {end} {ground_y}"
}

pub view Targets(shot: Shot) {
  for press in Press.all {
    next = shot.landing.bounce(press)
    is_lit = shot.lit == some(press)

    // At either end of the spring's range two presses agree, and one pin stands for both.
    is_twin = press != :square and next.stride == shot.landing.stride
    if is_twin and not is_lit { continue }

    <g class="target {press.name}" class.lit={is_lit} class.chosen={is_lit and shot.is_chosen}>
      if is_lit and next.stride > 0 { <path class="flight" d={arc(shot.landing, next)}/> }
      <g transform="translate({x_of(next.spot)} {ground_y})">
        <ellipse class="ring" rx="21" ry="7"/>
        if next.stride > 0 {
          <Pin label="{next.stride}" is_ticked={shot.ticked.has(press)}/>
        }
      </g>
    </g>
  }
}

view Pin(label: Str, is_ticked: Bool) {
  <g transform="translate(0 -12)">
    <g class="pin">
      <path d="M 0 0 l -9 -12 a 15 15 0 1 1 18 0 z"/>
      <text y="-17.5">{label}</text>
      if is_ticked {
        <g class="tick" transform="translate(0 -46)">
          <circle r="11"/><path d="M -5 0 l 3.5 4 l 6.5 -8"/>
        </g>
      }
    </g>
  </g>
}

// The bounces that led to a splash, with a cross where they ended.
pub view Trail(landings: [Landing]) {
  for i in 1..landings.size {
    <path class="trail" d={arc(landings[i - 1], landings[i])}/>
  }
  if landings.last() is some(splash) {
    <path class="cross" d="M {x_of(splash.spot) - 10.0} {ground_y} l 20 16 m 0 -16 l -20 16"/>
  }
}
