// The diamonds that mark the sunken stones which a replay blames. A diamond is used for nothing
// else.
import icons { Icon }
import ./pose { ground_y, unit, x_of }

// It's drawn round the origin.
pub view Diamond(half_width: F64, half_height: F64) {
  <path
    class="diamond"
    d="M {-half_width} 0 L 0 {-half_height} L {half_width} 0 L 0 {half_height} z"
  />
}

// A diamond that's as large as the text beside it.
pub view DiamondIcon() {
  <svg class="diamond-icon" viewBox="-10 -10 20 20" aria-hidden="true">
    <Diamond half_width={8.0} half_height={8.0}/>
  </svg>
}

pub view Marks(spots: [Int]) {
  for spot in spots {
    <g class="marked" data-spot="{spot}" transform="translate({x_of(spot)} {ground_y + 4.0})">
      <Diamond half_width={36.0} half_height={28.0}/>
    </g>
  }
}

// A marked stone may be far from the child. How much of the creek is in view depends on the window,
// so the style sheet shows each pointer only while the farthest stone on its side is out of view.
pub view Pointers(spots: [Int], camera: F64) {
  first = spots.min() else return
  last = spots.max() else return

  <div class="pointer to-left" style.--away="{(camera - F64(first)) * unit}" aria-hidden="true">
    <Icon name={icons.arrow_left}/><DiamondIcon/>
  </div>
  <div class="pointer to-right" style.--away="{(F64(last) - camera) * unit}" aria-hidden="true">
    <DiamondIcon/><Icon name={icons.arrow_right}/>
  </div>
}
