// The warning that a save has failed. It has a place of its own, so that it covers nothing.
import icons { Icon }
import ../saves

pub view Warning() {
  if saves.needs_warning {
    <div class="unsaved">
      // The key has each further failure flash, and be read out.
      <p key={saves.failure_count} role="alert">"Your changes couldn't be saved on this device."</p>
      <button class="plain" aria-label="Dismiss" on.click={saves.dismiss_warning()}>
        <Icon name={icons.x}/>
      </button>
    </div>
  }
}
