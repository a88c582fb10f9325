// The dialog in which a player lays a creek's stones, and hears whether it can be played.
import icons { Icon }
import widgets/dialog
import ../game { Draft }
import ../rules/layout { Width, narrowest, widest }
import ../rules/names { default_name, fit_before_caret, tidy_name }
import ../rules/shelf { Refusal }
import ../rules/verdict { Verdict }
import ../saves/my_creeks
import ./spots { Mark, Spots }
import ./why_not { why_refused }

pub view Builder(start: Draft, on.close) {
  var layout = start.layout
  var name = start.name
  var unchanged_name = start.name
  var refusal: Refusal? = none

  live verdict = Verdict.of(@layout)
  live width = @layout.spots.size
  live title = if start.replaces is none { "Make a creek" } else { "Change a creek" }
  live stars_lost = if start.replaces is some(code) and code != @layout.code() {
    my_creeks.shelf.stars.get(code)?.size else 0
  } else {
    0
  }

  live kept_name = if start.replaces is some(code) { my_creeks.shelf.name_of(code) } else { none }

  // Unless the player has typed another name here, saving mustn't undo another tab's renaming.
  task follow_renaming {
    restart on @kept_name

    latest = @kept_name else return
    if @name == @unchanged_name { @name = latest }
    @unchanged_name = latest
  }

  fn turn(spot: Int) {
    @layout.turn(spot)
    @refusal = none
  }

  fn resize(wanted: Int) {
    @layout.resize(Width.of(wanted) else return)
    @refusal = none
  }

  fn save() {
    game.save_and_play(Draft { ..start, layout: @layout, name: @name }) catch Refusal(reason) {
      @refusal = reason
      return
    }

    on.close()
  }

  action ask_to_close() {
    skip if running

    if @layout != start.layout or tidy_name(@name) != tidy_name(@unchanged_name) {
      is_sure = await dialog.confirm(
        "Lose your changes?",
        accept: "Lose the changes",
        decline: "Keep building",
        is_destructive: true,
      )

      if not is_sure { return }
    }

    await on.close()
  }

  <dialog.Dialog class="builder" aria-label={@title} on.close={ask_to_close()}>
    <header><h2>{@title}</h2><button on.click={ask_to_close()}>"Close"</button></header>
    <div class="work">
      <div class="fields">
        <NameField name={edit @name}/>
        // At its limit, a button keeps the focus, which a disabled one would lose.
        <div class="width" role="group" aria-label="Width">
          <button
            class="icon"
            aria-label="Narrower"
            aria-disabled={@width == narrowest}
            on.click={resize(@width - 1)}
          >
            <Icon name={icons.minus}/>
          </button>
          <output>"{@width} spots"</output>
          <button
            class="icon"
            aria-label="Wider"
            aria-disabled={@width == widest}
            on.click={resize(@width + 1)}
          >
            <Icon name={icons.plus}/>
          </button>
        </div>
      </div>
      <Spots layout={@layout} verdict={@verdict} on.turn={turn(value)}/>
      <p class="muted">
        "Press a spot to turn it from water to bare, to mossy, to water. The numbers beneath are the gaps."
      </p>
    </div>
    <footer>
      <div class="verdict" role="status">
        <Words verdict={@verdict}/>
        if @stars_lost > 0 {
          <p class="warning">
            "Saving these stones loses this creek's {@stars_lost.with_noun("star", "stars")}."
          </p>
        }
        if @refusal is some(refusal) { <p class="danger">"Not saved. {why_refused(refusal)}"</p> }
      </div>
      <button class="primary" disabled={@verdict is not :par(_)} on.click={save()}>
        "Save and play"
      </button>
    </footer>
  </dialog.Dialog>
}

view NameField(edit name: Text) {
  // An input method's word may change until it's finished, so the field isn't cut back until then.
  var unfinished: Text? = none

  // If the last edit was cut short, this is the text before the caret.
  var cut_at: Text? = none

  fn take_edit(typed: Str, event: TextEvent) {
    caret = event.selection?.1 else typed.size
    (before, after) = (typed[..caret], typed[caret..])
    fitting = fit_before_caret(before, after)
    @name = fitting + after
    @cut_at = if fitting == before { none } else { fitting }
    if event.is_composing { @unfinished = typed } else { finish_edit() }
  }

  fn finish_edit() {
    @unfinished = none
    if @cut_at.take() is some(before) { Window.place_caret("creek-name", before) }
  }

  <label>
    "Name"
    <input
      id="creek-name"
      placeholder={default_name}
      autocomplete="off"
      value={@unfinished else @name}
      on.input={take_edit(value, event)}
      on.compositionend={finish_edit()}
    />
  </label>
}

view Words(verdict: Verdict) {
  match verdict {
    :par(par) => <h3>"Par {par}"</h3><p>"There's a way there and back."</p>
    :out_of_reach(furthest) => {
      <h3>"Nobody can reach the far bank"</h3>
      <p>
        <Mark verdict={verdict}/>
        if furthest is some(stone) {
          "The flag marks stone {stone + 1}, the furthest that any presses can reach."
        } else {
          "The flag marks the near bank, since no presses can reach a stone."
        }
      </p>
    }
    :no_way_back(stones) => {
      numbers = stones.map(stone => "{stone + 1}").join(", ")
      <h3>"The moss leaves no way back"</h3>
      <p>
        <Mark verdict={verdict}/>
        "Making the marked {if stones.size == 1 { "stone" } else { "stones" }} bare ({numbers}) would give a round trip."
      </p>
    }
  }
}
