// The button that adds a linked creek to My creeks.
import ../game
import ../playing

pub view Keep(...button) {
  var was_kept = false

  if playing.can_keep {
    // As in the toolbar, a click doesn't take Space from the game.
    <button on.mousedown={event.prevent_default()} on.click={@was_kept = game.keep()} ...>
      "Keep this creek"
    </button>
  } else if @was_kept {
    <small class="kept" role="status">"Kept in My creeks"</small>
  }
}
