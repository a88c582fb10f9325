// Everything in the picture that has no part in the game. The window may be any shape, so each
// layer runs far beyond the view box.
import random
import ./pose { ground_y, unit, x_of }

const horizon = 268.0
const reach = 4000

// The outline of a row of humps, which serves for hills, treetops and bushes.
fn humps(seed: Int, widest: Int, rise: F64) -> Text {
  var rng = random.new(seed), path: Text = "M {-reach} 90 V 0", x = -reach
  while x < reach {
    width = rng.between(widest / 2, widest)
    height = (rise * (0.5 + rng.float())).to_fixed(0)
    path.add(" c {width / 5} -{height} {width * 4 / 5} -{height} {width} 0")
    x += width
  }

  path + " V 90 Z"
}

fn pines(seed: Int) -> Text {
  var rng = random.new(seed), path = "", x = -reach
  while x < reach {
    size = rng.between(9, 17)
    side = "l {size} {-2 * size} h {-size / 2} l {size} {-2 * size}"
    other_side = "l {size} {2 * size} h {-size / 2} l {size} {2 * size}"
    path.add("M {x} 0 {side} {other_side} z ")
    x += if rng.chance(0.6) { 30 } else { rng.between(120, 330) }
  }

  path
}

fn glints(seed: Int) -> Text {
  var rng = random.new(seed), path = ""
  for x in -400..3000 by 26 {
    path.add("M {x} {rng.between(8, 150)} h {rng.between(8, 34)} ")
  }

  path
}

const far_hills: Text = humps(1, 620, 105.0)
const near_hills: Text = humps(2, 420, 55.0)
const pine_trees: Text = pines(3)
const bushes: Text = humps(4, 70, 24.0)
const water_glints: Text = glints(5)

const clouds: List<(Int, Int)> = [
  (-980, 110), (-640, 135), (-330, 105), (-110, -110), (130, 115), (270, -10), (590, 100),
  (900, 130),
]

// Farther layers slide by more slowly.
pub view Backdrop(camera: F64) {
  fn layer(depth: F64, y: F64) -> Text { "translate({(-camera * unit * depth).to_fixed(1)} {y})" }

  <circle class="halo" cx="250" cy="88" r="52"/>
  <circle class="sun" cx="250" cy="88" r="34"/>
  <g transform={layer(0.06, 0.0)}>
    for i, (x, y) in clouds key i {
      <path
        class="cloud"
        d="M {x} {y} a 16 16 0 0 1 12 -27 a 27 27 0 0 1 50 -8 a 20 20 0 0 1 28 14 a 11 11 0 0 1 2 21 z"
      />
    }
  </g>
  <path class="far-hills" transform={layer(0.12, horizon - 48.0)} d={far_hills}/>
  <path class="near-hills" transform={layer(0.25, horizon - 22.0)} d={near_hills}/>
  <path class="pines" transform={layer(0.45, horizon - 12.0)} d={pine_trees}/>
  <path class="bushes" transform={layer(0.7, horizon - 8.0)} d={bushes}/>
  <linearGradient id="water" x2="0" y2="1">
    <stop class="shallows" offset="0"/>
    <stop class="depths" offset="0.75"/>
  </linearGradient>
  <rect fill="url(#water)" x={-reach} y={horizon} width={2 * reach} height="160"/>
}

pub view Banks(width: Int) {
  <g transform="translate(0 {horizon})"><path class="glints" d={water_glints}/></g>
  <g transform="translate({x_of(width) * 0.62} {horizon + 16.0})"><Ducks/></g>
  <g class="fireflies">
    for x in -400..2800 by 97 { <circle cx={x} cy={170 + (x * x) % 83} r="2.5"/> }
  </g>
  <g transform="translate({x_of(-1)} {ground_y})">
    <Bank/>
    <g transform="translate(-330 -42)"><Cottage/></g>
  </g>
  <g transform="translate({x_of(width)} {ground_y}) scale(-1 1)">
    <Bank/>
    <g transform="translate(-330 -36)"><AppleTree/></g>
  </g>
}

// The origin is the last spot of dry land, and the water is to its right.
view Bank() {
  <path
    class="grass"
    d="M {-reach} -62 H 40 q 50 4 14 16 q -34 10 -28 26 q 6 20 -2 32 q -16 16 -34 26 q -20 20 -22 40 q -6 20 -40 40 H {-reach} z"
  />
  <path class="trail" d="M -1 0 H -300 q -34 -4 -30 -36"/>
  for step in 0..6 {
    <ellipse class="footprint" cx={x_of(-step)} cy="1" rx="5" ry="2"/>
  }
  for x in -1500..-60 by 83 {
    <g transform="translate({x} {34 + (x * x) % 53})">
      <path class="blades" d="M 0 0 l -4 -8 m 4 8 v -11 m 0 11 l 5 -8"/>
      if x % 3 == 0 { <circle class="daisy" cy="-13" r="3"/> }
    </g>
  }
  <g transform="translate(-52 96)">
    <path
      class="reeds"
      d="M 0 0 q 0 -24 -8 -46 M 6 0 q 0 -20 5 -38 M -6 0 q -2 -14 -14 -26 M 12 0 q 4 -14 14 -20"
    />
    <path class="bulrushes" d="M -8 -46 l -3 -9 M 11 -38 l 2 -9"/>
  </g>
}

view Cottage() {
  <rect class="roof" x="26" y="-122" width="15" height="40"/>
  <rect class="wall" x="-62" y="-70" width="124" height="72"/>
  <path class="roof" d="M -76 -66 l 30 -46 h 92 l 30 46 z"/>
  <path class="door" d="M -13 2 v -36 a 13 13 0 0 1 26 0 v 36 z"/>
  <path
    class="pane"
    d="M -50 -48 h 24 v 24 h -24 z m 12 0 v 24 M 26 -48 h 24 v 24 h -24 z m 12 0 v 24"
  />
}

view AppleTree() {
  <path class="trunk" d="M -12 2 q 6 -40 2 -84 h 20 q -4 44 4 84 z"/>
  <path
    class="crown"
    d="M -44 -66 a 32 32 0 0 1 -16 -58 a 40 40 0 0 1 66 -36 a 36 36 0 0 1 54 38 a 31 31 0 0 1 -14 56 z"
  />
  <path class="apples" d="M -42 -98 h 0 M -12 -134 h 0 M 6 -90 h 0 M 36 -126 h 0 M 48 -90 h 0"/>
}

view Ducks() {
  <g class="ducks">
    for i, size in [1.0, 0.55, 0.55] key i {
      <g transform="translate({i * 22} 0) scale({size})">
        <path class="beak" d="M -11 -15 l -7 2 l 7 2 z"/>
        <path
          class="duck"
          d="M -11 -9 a 5.5 5.5 0 1 1 8 1 q 9 1 16 -4 q 0 10 -7 12 h -15 q -5 -4 -2 -9 z"
        />
      </g>
    }
  </g>
}
