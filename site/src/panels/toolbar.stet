// The title and the buttons that float in the sky.
import icons { Icon }
import ../game
import ../playing
import ../settings { Pace }

pub view Toolbar() {
  // A click or a tap leaves the focus where it was, so that Space does what it would have done.
  <header on.mousedown={event.prevent_default()}>
    <h1>"Pogo " <small>"Across the Creek"</small></h1>
    <button
      class="level"
      aria-label="Choose a creek"
      aria-describedby={if playing.level.is_swapped { "swapped" } else { none }}
      on.click={game.show(:creeks)}
    >
      if playing.level.id is :numbered(number) { <b>"{number}"</b> }
      <div>
        <span>{playing.level.name}</span>
        if playing.level.is_swapped {
          <small id="swapped"><Icon name={icons.arrow_left_right}/>"Banks swapped"</small>
        }
      </div>
      <Icon name={icons.chevron_down}/>
    </button>
    <div class="tools paces" role="group" aria-label="Pace">
      <PaceButton pace={:gentle} label="Gentle pace" icon={icons.turtle}/>
      <PaceButton pace={:usual} label="Usual pace" icon={icons.footprints}/>
      <PaceButton pace={:quick} label="Quick pace" icon={icons.rabbit}/>
    </div>
    <div class="tools">
      <Tool
        label="Pause"
        icon={icons.pause}
        aria-pressed={game.is_paused}
        disabled={game.ride.phase == :home}
        on.click={game.toggle_pause()}
      />
      <Tool label="Back to the start" icon={icons.rotate_ccw} on.click={game.start_over()}/>
      <Tool
        label={if settings.is_muted { "Turn the sound on" } else { "Turn the sound off" }}
        icon={if settings.is_muted { icons.volume_x } else { icons.volume_2 }}
        on.click={settings.toggle_sound()}
      />
      <Tool label="How to play" icon={icons.circle_question_mark} on.click={game.show(:help)}/>
    </div>
  </header>
}

view PaceButton(pace: Pace, label: Str, icon: icons.Drawing) {
  <Tool
    label={label}
    icon={icon}
    aria-pressed={settings.pace == pace}
    on.click={settings.set_pace(pace)}
  />
}

view Tool(label: Str, icon: icons.Drawing, ...button) {
  <button class="icon" aria-label={label} data-tip={label} ...><Icon name={icon}/></button>
}
