// The builder's spots, from bank to bank, with their gaps and the verdict's marks.
import icons { Icon }
import widgets/list_keys
import ../picture/stones { Stone }
import ../rules/landing { Ground, Landing }
import ../rules/layout { Layout }
import ../rules/verdict { Verdict }

table word_for(ground: Ground) -> Str {
  :stone => "bare"
  :moss  => "mossy"
  else   => "water"
}

pub view Spots(layout: Layout, verdict: Verdict, on.turn: Int) {
  live width = layout.spots.size
  live gaps = Landing.first(layout.spots).gaps()

  // The near bank is spot -1.
  live marked: List<Int> = match verdict {
    :par(_) => []
    :out_of_reach(furthest) => [furthest else -1]
    :no_way_back(stones) => stones
  }

  fn move_from(spot: Size, key: KeyEvent) {
    move = list_keys.move_for(key.key, :row) else return
    key.prevent_default()
    if list_keys.item_after(move, spot, @width, :stop, _ => true) is some(next) {
      Window.focus("spot-{next + 1}")
    }
  }

  <div class="spots" role="group" aria-label="Spots">
    for spot in -1..=@width {
      is_marked = @marked.has(spot)
      ground = layout.spots.get(spot) else :bank

      <div class="place" class.marked={is_marked} class.stop={ground != :water}>
        if ground == :bank {
          <span class="face bank">
            if spot < 0 { "Near bank" } else { "Far bank" }
          </span>
        } else {
          <button
            id="spot-{spot + 1}"
            class="face plain"
            aria-label="Spot {spot + 1}: {word_for(ground)}{if is_marked { ", marked" } else { "" }}"
            on.click={on.turn(spot)}
            on.keydown={move_from(spot, event)}
          >
            <b>"{spot + 1}"</b>
            <svg viewBox="-30 -16 60 38" aria-hidden="true">
              if ground != :water { <Stone spot={spot} ground={ground}/> }
            </svg>
          </button>
        }
        if is_marked { <Mark verdict={verdict}/> }
        <span class="ruler">
          // The middle of a gap of odd length is at the end of this place.
          if @gaps.first_where(gap => gap.from + gap.length() / 2 == spot) is some(gap) {
            <small class.odd={gap.length() % 2 == 1}>"{gap.length()}"</small>
          }
        </span>
      </div>
    }
  </div>
}

pub view Mark(verdict: Verdict) {
  <span class="mark">
    <Icon name={if verdict is :out_of_reach(_) { icons.flag } else { icons.triangle_alert }}/>
  </span>
}
