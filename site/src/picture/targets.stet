// The three places where the next bounce can come down. Each lights up while its window is open.
import ../rules/landing { Landing, Press }
import ./pose { arc_height, ground_y, x_of }
import ./shot { Shot }

// The path of the pogo stick's tip. A quadratic curve rises half as far as its control point.
pub fn arc(from: Landing, to: Landing) -> Text {
  (start, end) = (x_of(from.spot), x_of(to.spot))
  top = ground_y - 2.0 * arc_height(to.stride)
  "M {start} {ground_y} Q {(start + end) / 2.0} {top} {end} {ground_y}"
}

pub view Targets(shot: Shot) {
  for press in Press.all {
    next = shot.landing.bounce(press)
    is_lit = shot.lit == some(press)

    // At either end of the spring's range two presses agree, and one pin stands for both.
    is_twin = press != :square and next.stride == shot.landing.stride
    if is_twin and not is_lit { continue }

    <g class="target {press.name}" class.lit={is_lit} class.chosen={is_lit and shot.is_chosen}>
      if is_lit and next.stride > 0 { <path class="flight" d={arc(shot.landing, next)}/> }
      <g transform="translate({x_of(next.spot)} {ground_y})">
        <ellipse class="ring" rx="21" ry="7"/>
        if next.stride > 0 { <Pin label="{next.stride}"/> }
      </g>
    </g>
  }
}

view Pin(label: Str) {
  <g transform="translate(0 -12)">
    <g class="pin">
      <path d="M 0 0 l -9 -12 a 15 15 0 1 1 18 0 z"/>
      <text y="-17.5">{label}</text>
    </g>
  </g>
}
