// The creek, seen from the side.
import ../rules/trip { Trip }
import ./figures { Child, Dog }
import ./marks { Marks, Pointers }
import ./pose { ground_y, unit, x_of }
import ./scenery { Backdrop, Banks }
import ./shot { Shot }
import ./stones { Stones }
import ./targets { Targets, Trail }

// The view box is the least that shows. A wider or a taller window shows more creek or more sky.
pub view Scene(trip: Trip, shot: Shot, camera: F64) {
  // The dog runs to meet the child, wherever they come down on the far bank.
  live pickup = trip.landings.first_where(landing => landing.has_lunch)
  live dog_spot = 1 + (@pickup?.spot else trip.creek.width())

  <svg
    class="scene"
    viewBox="-360 0 720 420"
    preserveAspectRatio="xMidYMax meet"
    role="img"
    aria-label="A child on a pogo stick, crossing a creek"
  >
    <Backdrop camera={camera}/>
    <g transform="translate({(-camera * unit).to_fixed(1)} 0)">
      <Banks width={trip.creek.width()}/>
      <Stones landing={shot.stones}/>
      <Marks spots={shot.marked}/>
      <g class="dog" style.translate="{x_of(@dog_spot)}px {ground_y}px">
        <Dog has_lunchbox={not shot.child.has_lunch}/>
      </g>
      <ellipse
        class="shadow"
        cx={shot.child.spot * unit}
        cy={ground_y}
        rx={14.0 - shot.child.lift.abs() / 20.0}
        ry="3"
      />
      <Trail landings={shot.trail}/>
      if shot.shows_targets { <Targets shot={shot}/> }
      <clipPath id="above-water">
        <rect x="-1000" y="-1000" width="5000" height={1008.0 + ground_y}/>
      </clipPath>
      if shot.ghost is some(ghost) { <g class="phantom"><Child pose={ghost}/></g> }
      <g clip-path="url(#above-water)"><Child class="child" pose={shot.child}/></g>
      if shot.callout is some(callout) {
        y = ground_y - shot.child.lift - 132.0
        <text
          class="callout"
          x={shot.child.spot * unit}
          y={y}
          style.--y="{y}px"
          style.--heading="{shot.child.heading}"
        >
          {callout}
        </text>
      }
      if shot.is_splashing { <Splash spot={shot.stones.spot}/> }
    </g>
  </svg>
  <Pointers spots={shot.marked} camera={camera}/>
}

view Splash(spot: Int) {
  <g class="splash" transform="translate({x_of(spot)} {ground_y + 8.0})">
    <ellipse class="wave" rx="70" ry="15"/>
    <ellipse class="foam" rx="30" ry="6"/>
    for i in -5..=5 {
      <g transform="rotate({i * 11})"><ellipse class="drop" rx="5" ry={8 + (i * i * 7) % 5}/></g>
    }
  </g>
}
