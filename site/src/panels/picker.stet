// The dialog that lists the creeks, with the stars that each has given up.
import widgets/dialog
import ../game
import ../rules/levels { LevelNumber, light_of, name_of }
import ../rules/progress { Star }
import ./finish { StarIcon }

pub view Picker(on.close) {
  <dialog.Dialog class="picker" aria-label="Creeks" on.close={on.close()}>
    <header><h2>"Creeks"</h2><button on.click={on.close()}>"Close"</button></header>
    <ol>
      for number in 1..=game.progress.last_open_level() {
        <li>
          <Tile
            number={number}
            on.choose={
              game.choose(number)
              on.close()
            }
          />
        </li>
      }
    </ol>
  </dialog.Dialog>
}

view Tile(number: LevelNumber, on.choose) {
  live is_current = game.level.id == :numbered(number)

  <button
    class="tile plain {light_of(:numbered(number)).name}"
    data-level="{number}"
    aria-current={if @is_current { "true" } else { "false" }}
    autofocus={@is_current}
    on.click={on.choose()}
  >
    <span class="view">"{number}"</span>
    <b>{name_of(number)}</b>
    <span class="stars">
      if game.progress.stars.has(number) {
        for star in Star.all {
          <StarIcon star={star} is_won={game.progress.has_star(number, star)}/>
        }
      } else {
        <small>"Not crossed yet"</small>
      }
    </span>
  </button>
}
