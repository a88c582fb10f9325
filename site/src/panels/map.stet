// The whole creek from above, for planning. It's laid out in percentages, so that it fits any width
// without stretching its stones or its numbers.
import ../picture/figures { Head, Lunchbox }
import ../picture/marks { Diamond }
import ../picture/shot { Shot }
import ../rules/landing { Gap, Landing, longest_stride }

// How far across the map a spot is, as a percentage. Each bank is as deep as a bounce can reach.
fn across(landing: Landing, spot: F64) -> F64 {
  100.0 * (spot + F64(longest_stride) + 0.6) / (F64(landing.spots.size + 2 * longest_stride) + 0.2)
}

// Returns the gaps whose numbers go on a second line when the map is narrow. That keeps the numbers
// on each line at least two spots apart.
fn crowded(gaps: [Gap]) -> List<Gap> {
  var lowered = List<Gap>()
  for i in 1..gaps.size {
    is_close = gaps[i - 1].length() + gaps[i].length() < 4
    if is_close and not lowered.has(gaps[i - 1]) { lowered.push(gaps[i]) }
  }

  lowered
}

pub view CreekMap(shot: Shot) {
  live width = F64(shot.landing.spots.size)
  live gaps = shot.stones.gaps()
  live lowered = crowded(@gaps)

  fn at(spot: F64) -> F64 { across(shot.landing, spot) }
  fn x(spot: F64) -> Text { "{at(spot).to_fixed(2)}%" }

  <div class="map" style.--unit="{at(1.0) - at(0.0)}cqw">
    <svg role="img" aria-label="A map of the whole creek">
      <rect class="water" x={x(-0.5)} width="{at(@width) - at(0.0)}%" height="100%"/>
      for spot in -longest_stride..shot.landing.spots.size + longest_stride {
        ground = shot.stones.ground_at(spot)
        <ellipse class="spot {ground.name}" cx={x(F64(spot))} cy="26" rx="2" ry="4"/>
      }
      for gap in @gaps key gap.from {
        <text class.lowered={@lowered.has(gap)} x={x(F64(gap.from + gap.to) / 2.0)} y="52">
          "{gap.length()}"
        </text>
      }
      if not shot.child.has_lunch {
        <svg x={x(@width + 2.0)} y="38"><Lunchbox/></svg>
      }
      <svg x={x(shot.child.spot)} y={(14.0 - shot.child.lift / 40.0).clamp(10.0, 26.0)}>
        <g transform="scale({0.55 * F64(shot.child.heading)} 0.55)">
          <Head mood={shot.child.mood} flick={0.0}/>
        </g>
      </svg>
      for spot in shot.marked {
        <svg class="marked" data-spot="{spot}" x={x(F64(spot))} y="26">
          <g><Diamond half_width={12.0} half_height={13.0}/></g>
        </svg>
      }
    </svg>
  </div>
}
