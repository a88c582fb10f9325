// The dialog that lists the creeks, with the stars that each has given up.
import icons { Icon }
import widgets/dialog
import ../game { Draft }
import ../links { Copier }
import ../playing
import ../rules/layout { Flaw, Layout }
import ../rules/levels { Level, LevelId, light_of, name_of }
import ../rules/shelf { Kept, most_kept }
import ../rules/stars { Star }
import ../saves/my_creeks
import ../saves/saved_game
import ./finish { StarIcon }
import ./keep { Keep }
import ./unsaved { Unsaved }

pub view Picker(on.close) {
  fn choose(level: Level) {
    game.choose(level)
    on.close()
  }

  fn copy_this_creek() {
    layout = Layout.of(playing.level.creek.start.spots) else panic("no creek is outside the widths")
    game.show(:builder(Draft { layout, name: playing.level.name }))
  }

  <dialog.Dialog class="picker" aria-label="Creeks" on.close={on.close()}>
    <header><h2>"Creeks"</h2><button on.click={on.close()}>"Close"</button></header>
    <Unsaved/>
    <div class="choices">
      <div class="row ways-in">
        <button on.click={game.show(:builder(Draft { layout: Layout.blank() }))}>
          <Icon name={icons.hammer}/>"Make a creek"
        </button>
        <button on.click={copy_this_creek()}>"Copy this creek"</button>
        <button on.click={game.swap_banks()}>
          <Icon name={icons.arrow_left_right}/>
          if playing.level.is_swapped { "Swap back" } else { "Swap banks" }
        </button>
        <Keep key={playing.level.id}/>
      </div>
      <ol>
        for number in 1..=saved_game.progress.last_open_level() {
          <li>
            <Tile
              id={:numbered(number)}
              name={name_of(number)}
              stars={saved_game.progress.stars.get(number)}
              data-level="{number}"
              on.click={choose(Level.numbered(number))}
            />
          </li>
        }
      </ol>
      <section class="mine" aria-labelledby="my-creeks" tabindex="-1">
        <header>
          <h3 id="my-creeks">"My creeks"</h3>
          <small>"{my_creeks.shelf.creeks.size} of {most_kept}"</small>
        </header>
        if my_creeks.shelf.creeks.is_empty() {
          <p class="muted">"None yet. Make a creek, or keep one that a friend has sent you."</p>
        }
        <ol>
          for kept in my_creeks.shelf.creeks key (kept.code, kept.name) {
            <MyCreek kept={kept} on.choose={choose(value)}/>
          }
        </ol>
      </section>
    </div>
  </dialog.Dialog>
}

view MyCreek(kept: Kept, on.choose: Level) {
  live level: Level? = Level.built(kept.code, kept.name) catch Flaw(_) { none }
  var link: Text? = none
  var is_copied: Bool? = none

  // A damaged creek can be mended, though its stones may have to be laid again.
  fn change() {
    layout = Layout.read(kept.code) catch Flaw(_) { Layout.blank() }
    game.show(:builder(Draft { layout, name: kept.name, replaces: kept.code }))
  }

  action copy_link() {
    restart if running

    address = links.link_to(kept)
    @link = address
    @is_copied = none
    @is_copied = await Copier.write(address) == :copied
    await next_draw()
    Window.scroll_into_view("link-{kept.code}")
  }

  action ask_to_delete() {
    skip if running

    is_sure = await dialog.confirm(
      "Delete “{kept.name}”?",
      detail: "Its stones and its stars will be gone for good.",
      accept: "Delete",
      is_destructive: true,
    )

    if is_sure { game.delete(kept.code) }
  }

  <li>
    <Tile
      id={:built(kept.code)}
      name={kept.name}
      stars={my_creeks.shelf.stars.get(kept.code)}
      is_damaged={@level is none}
      on.click={if @level is some(level) { on.choose(level) }}
    />
    if not my_creeks.is_saved(kept) { <small class="warning">"Not saved on this device"</small> }
    <div class="row" role="group" aria-label={kept.name}>
      <button class="small ghost" on.click={change()}>"Change"</button>
      <button class="small ghost" on.click={ask_to_delete()}>"Delete"</button>
      <button class="small ghost" disabled={@level is none} on.click={copy_link()}>
        "Copy link"
      </button>
    </div>
    <div id="link-{kept.code}">
      if @link is some(link) {
        <textarea readonly aria-label="Link to {kept.name}" value={link}></textarea>
      }
      <small role="status">
        match @is_copied {
          some(true) => "Copied."
          some(false) => "This browser wouldn't copy it, so copy it from here."
          none => {}
        }
      </small>
    </div>
  </li>
}

view Tile(id: LevelId, name: Str, stars: List<Star>?, is_damaged: Bool = false, ...button) {
  live is_current = id == playing.level.id

  <button
    class="tile plain {light_of(id).name}"
    aria-current={if @is_current { "true" } else { "false" }}
    autofocus={@is_current}
    disabled={is_damaged}
    ...
  >
    <span class="view">
      if id is :numbered(number) { "{number}" } else { <Icon name={icons.hammer}/> }
    </span>
    <b>{name}</b>
    <span class="stars">
      if is_damaged {
        <small>"Damaged, so it can't be played"</small>
      } else if stars is some(won) {
        for star in Star.all { <StarIcon star={star} is_won={won.has(star)}/> }
      } else {
        <small>"Not crossed yet"</small>
      }
    </span>
  </button>
}
