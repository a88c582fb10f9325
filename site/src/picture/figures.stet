// The child, the dog and the lunchbox. Each is drawn with its feet at the origin.
import ./pose { Mood, Pose, ground_y, unit }

pub view Child(pose: Pose, ...g) {
  live place = "translate({(pose.spot * unit).to_fixed(1)} {(ground_y - pose.lift).to_fixed(1)})"

  // The frame slides down the spring, and the child crouches on the frame.
  live slide = 15.0 * pose.squash
  live crouch = 11.0 * pose.squash

  <g transform="{@place} scale({pose.heading} 1) rotate({pose.lean.to_fixed(1)})" ...>
    <path class="piston" d="M 0 -2 V -26"/>
    <path
      class="spring"
      transform="translate(0 -4) scale(1 {1.0 - @slide / 22.0})"
      d="M 0 0 l 5 -2 l -10 -4 l 10 -4 l -10 -4 l 10 -4 l -5 -4"
    />
    <rect class="rubber" x="-4" y="-5" width="8" height="6" rx="2.5"/>
    <g transform="translate(0 {@slide})">
      <path class="frame" d="M 0 -27 L 6 -76"/>
      <path class="grips" d="M -11 -27 H 9 M 0 -77 H 13"/>
      <path class="leg" d="M -6 -38 L {-1.0 + @crouch * 0.7} -48 L -15 {-58.0 + @crouch}"/>
      <path class="boot" d="M -11 -42 h 10 v 6 q 7 0 7 6.5 h -17 z"/>
      <g transform="translate(0 {@crouch})">
        if pose.has_lunch { <g transform="translate(-29 -63) rotate(-8)"><Lunchbox/></g> }
        <path class="coat" d="M -19 -88 q 7 -5 15 0 l 3 31 q -13 6 -25 0 z"/>
        <g transform="translate(-9 -103)"><Head mood={pose.mood} flick={pose.lean}/></g>
      </g>
      <path class="arm" d="M -12 {-82.0 + @crouch} Q -6 {-69.0 + @crouch} 3 -76"/>
      <circle class="skin" cx="7" cy="-77" r="4"/>
    </g>
  </g>
}

pub view Head(mood: Mood, flick: F64) {
  <path
    class="hair"
    transform="rotate({flick * -2.0} -12 0)"
    d="M -11 -3 q -14 -7 -19 9 q 12 6 20 -3 z"
  />
  <circle class="skin" r="15"/>
  <path class="hair" d="M -15 -4 h 10 q 0 10 -6 14 q -5 -6 -4 -14 z"/>
  <path class="helmet" d="M -17.5 -2 a 17 17 0 0 1 33.5 -5 l 5 2.5 z"/>
  <path class="stripe" d="M -10 -11 q 6 -6 14 -4"/>
  <circle class="cheek" cx="3" cy="6.5" r="3.2"/>
  <circle class="eye" cx="8.5" cy="0.5" r="1.9"/>
  match mood {
    :keen => <path class="mouth" d="M 7.5 8 q 2.5 1.6 4.6 -0.6"/>
    :worried => <ellipse class="eye" cx="9.5" cy="8" rx="2" ry="2.6"/>
    :glad => <path class="eye" d="M 6.5 6.5 h 6.5 q -1 5.5 -4 4.5 q -2.5 -1 -2.5 -4.5 z"/>
  }
}

pub view Lunchbox() {
  <g class="lunchbox">
    <path class="handle" d="M -5 -18 v -5 h 10 v 5"/>
    <rect class="tin" x="-13" y="-19" width="26" height="19" rx="4"/>
    <path class="lid" d="M -13 -12 h 26"/>
    <rect class="clasp" x="-2.5" y="-14.5" width="5" height="6.5" rx="1.5"/>
  </g>
}

// The dog faces the creek, and holds the lunchbox until it's collected.
pub view Dog(has_lunchbox: Bool) {
  <path class="tail" d="M 24 -10 q 15 -4 13 -22"/>
  <path class="fur" d="M -8 0 v -38 l 15 -6 q 22 18 21 44 z"/>
  <path class="bib" d="M -8 0 v -34 q 11 6 8 34 z"/>
  <ellipse class="bib" cx="-7" cy="-2" rx="7" ry="3.5"/>
  <ellipse class="dark-fur" cx="16" cy="-8" rx="11" ry="9"/>
  <path class="collar" d="M -9 -35 l 18 -5"/>
  if has_lunchbox { <g transform="translate(-21 -21)"><Lunchbox/></g> }
  <circle class="fur" cx="-3" cy="-51" r="14"/>
  <ellipse class="bib" cx="-16" cy="-47" rx="11" ry="7"/>
  <circle class="eye" cx="-26" cy="-50" r="3.2"/>
  <circle class="eye" cx="-8" cy="-55" r="2"/>
  <path class="dark-fur" d="M 0 -64 q 15 0 13 22 q -13 2 -13 -22 z"/>
}
