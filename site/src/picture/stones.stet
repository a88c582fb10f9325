// The stepping stones, and the ruler that gives the gaps between them.
import ../rules/landing { Ground, Landing }
import ./pose { ground_y, x_of }

pub view Stones(landing: Landing) {
  for spot, ground in landing.spots key spot {
    <g transform="translate({x_of(spot)} {ground_y})">
      if ground == :water {
        <ellipse class="tick" cy="6" rx="4" ry="1.6"/>
      } else {
        <Stone spot={spot} ground={ground}/>
      }
    </g>
  }
  for gap in landing.gaps() key gap.from {
    (left, right) = (x_of(gap.from) + 4.0, x_of(gap.to) - 4.0)
    middle = (left + right) / 2.0
    <g class="gap" transform="translate(0 {ground_y + 42.0})">
      <path d="M {left} -7 v 7 H {middle - 11.0} M {right} -7 v 7 H {middle + 11.0}"/>
      <text x={middle} y="6">"{gap.length()}"</text>
    </g>
  }
}

// A mossy stone differs from a bare one in its shape as well as its color.
pub view Stone(spot: Int, ground: Ground) {
  live flip = if spot % 3 == 0 { -1 } else { 1 }

  <g class="stone {ground.name}" data-spot="{spot}" transform="scale({@flip} 1)">
    <ellipse class="ripple" cy="12" rx="27" ry="7"/>
    <g class="rock">
      <path class="side" d="M -21 12 q -2 -13 6 -16 q 14 -5 28 0 q 9 3 8 16 q -20 8 -42 0 z"/>
      <path class="top" d="M -18 0 q 3 -7 18 -7 q 16 0 18 7 q -5 6 -19 6 q -13 0 -17 -6 z"/>
      if ground != :stone {
        <path
          class="cap"
          d="M -21 3 q 0 -11 21 -11 q 21 0 21 11 q -2 8 -7 3 q -3 10 -9 2 q -4 6 -8 0 q -6 9 -10 -1 q -6 4 -8 -4 z"
        />
        <path class="tufts" d="M -13 -4 l -3 -7 m 3 7 l 2 -8 M 12 -4 l 3 -7 m -3 7 l -1 -6"/>
      }
    </g>
  </g>
}
