// The timing meter. Its needle crosses the three windows on each landing, and it's also the button
// that makes the press.
import ../picture/shot { Shot }
import ../rules/beat
import ../rules/landing { Press }

// The meter begins this long before the windows open, so that the needle can be seen coming.
const lead_in: F64 = 1.6 * beat.window

pub table title(press: Press) -> Str {
  :early  => "Early"
  :square => "Square"
  :late   => "Late"
}

pub view Meter(shot: Shot, on.push) {
  live start = beat.windows_open - lead_in
  live percent = 100.0 * (shot.time - @start) / (beat.length - @start)

  // A click with no count comes from a keyboard or a screen reader, which send no pointerdown. A
  // finger's click is prevented, since it would land in any dialog that its push had opened.
  <button
    id="meter"
    class="meter plain"
    aria-label="Bounce"
    on.pointerdown={if event.button == 0 { on.push() }}
    on.touchend={event.prevent_default()}
    on.click={if event.click_count == 0 { on.push() }}
  >
    <span class="lead-in">
      <small>"Stride"</small>
      <b class="stride">"{shot.landing.stride}"</b>
    </span>
    for press in Press.all {
      is_lit = shot.lit == some(press)

      <span class="window {press.name}" class.lit={is_lit} class.chosen={is_lit and shot.is_chosen}>
        <small>{title(press)}</small>
        <b>
          if shot.shows_targets { "{shot.landing.stride_after(press)}" } else { "–" }
        </b>
      </span>
    }
    if shot.shows_targets and 0.0 <= @percent <= 100.0 {
      <span
        class="needle"
        class.coming={shot.time < beat.windows_open}
        style.left="{@percent.round_to(1)}%"
      ></span>
    }
  </button>
}
