// The dialog that lists the creeks, with the stars that each has given up.
import icons { Icon }
import widgets/dialog
import ../game
import ../rules/layout { Flaw }
import ../rules/levels { Level, LevelId, light_of, name_of }
import ../rules/progress { Star }
import ../rules/shelf { Kept, most_kept }
import ./finish { StarIcon }
import ./keep { Keep }

pub view Picker(on.close) {
  fn choose(level: Level) {
    game.choose(level)
    on.close()
  }

  <dialog.Dialog class="picker" aria-label="Creeks" on.close={on.close()}>
    <header><h2>"Creeks"</h2><button on.click={on.close()}>"Close"</button></header>
    <div class="row"><Keep key={game.level.id}/></div>
    <ol>
      for number in 1..=game.progress.last_open_level() {
        <li>
          <Tile
            id={:numbered(number)}
            name={name_of(number)}
            stars={game.progress.stars.get(number)}
            data-level="{number}"
            on.click={choose(Level.numbered(number))}
          />
        </li>
      }
    </ol>
    <section class="mine" aria-labelledby="my-creeks" tabindex="-1">
      <header>
        <h3 id="my-creeks">"My creeks"</h3>
        <small>"{game.shelf.creeks.size} of {most_kept}"</small>
      </header>
      if game.shelf.creeks.is_empty() {
        <p class="muted">"None yet. Make a creek, or keep one that a friend has sent you."</p>
      }
      <ol>
        for kept in game.shelf.creeks key kept.code {
          <MyCreek kept={kept} on.choose={choose(value)}/>
        }
      </ol>
    </section>
  </dialog.Dialog>
}

view MyCreek(kept: Kept, on.choose: Level) {
  live level: Level? = Level.built(kept.code, kept.name) catch Flaw(_) { none }

  <li>
    <Tile
      id={:built(kept.code)}
      name={kept.name}
      stars={game.shelf.stars.get(kept.code)}
      is_damaged={@level is none}
      on.click={if @level is some(level) { on.choose(level) }}
    />
  </li>
}

view Tile(id: LevelId, name: Str, stars: List<Star>?, is_damaged: Bool = false, ...button) {
  live is_current = id == game.level.id

  <button
    class="tile plain {light_of(id).name}"
    aria-current={if @is_current { "true" } else { "false" }}
    autofocus={@is_current}
    disabled={is_damaged}
    ...
  >
    <span class="view">
      if id is :numbered(number) { "{number}" } else { <Icon name={icons.hammer}/> }
    </span>
    <b>{name}</b>
    <span class="stars">
      if is_damaged {
        <small>"Damaged, so it can't be played"</small>
      } else if stars is some(won) {
        for star in Star.all { <StarIcon star={star} is_won={won.has(star)}/> }
      } else {
        <small>"Not crossed yet"</small>
      }
    </span>
  </button>
}
