// The warning that a save has failed. It has a place of its own, so that it covers nothing.
import icons { Icon }
import ../saves/failures

pub view Unsaved() {
  if failures.need_pointing_out {
    <div class="unsaved">
      // The key has each further failure flash, and be read out.
      <p key={failures.count} role="alert">"Your changes couldn't be saved on this device."</p>
      <button class="plain" aria-label="Dismiss" on.click={failures.dismiss()}>
        <Icon name={icons.x}/>
      </button>
    </div>
  }
}
