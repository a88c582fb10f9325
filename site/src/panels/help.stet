// The dialog that explains the game.
import widgets/dialog
import widgets/shortcuts
import ../commands
import ../rules/landing { longest_stride }
import ./coach { PressLabel }

pub view Help(on.close) {
  <dialog.Dialog class="help" aria-label="How to play" on.close={on.close()}>
    <header><h2>"How to play"</h2><button on.click={on.close()}>"Close"</button></header>
    <p>
      "Cross the creek, take the lunchbox from the dog, and come back. On each landing, tap or press "
      <kbd>"Space"</kbd>
      " once, while the pin that you want is lit."
    </p>
    <dl class="windows">
      <div>
        <dt><PressLabel press={:early}/></dt>
        <dd>"as you come down, for a stride that's one shorter"</dd>
      </div>
      <div>
        <dt><PressLabel press={:square}/></dt><dd>"as the spring squashes, to keep your stride"</dd>
      </div>
      <div>
        <dt><PressLabel press={:late}/></dt>
        <dd>"as it springs back, for a stride that's one longer"</dd>
      </div>
    </dl>
    <ul>
      <li>
        "Strides go from 0, on the spot, to {longest_stride}. The numbers in the water are the gaps."
      </li>
      <li>"If you don't press, you keep your stride, but you wobble."</li>
      <li>"A green, mossy stone sinks as you leave it. Save enough for the way back."</li>
      <li>"You turn round wherever you land on the far bank, and keep your stride."</li>
      <li>
        "Every creek can be done. After a splash, you'll see the last landing that had a way home."
      </li>
    </ul>
    <shortcuts.Sheet commands={commands.commands}/>
  </dialog.Dialog>
}
