// The rules and the keys.
import widgets/dialog
import widgets/shortcuts
import ./ink { Scrawl }
import ./tools

pub view Help(on.close) {
  <dialog.Dialog aria-label="How to play" on.close={on.close()}>
    <h2><Scrawl text="How to Play"/></h2>
    <p>
      "The letter is finished, but its writer keeps thinking of more to say. Find room for it all."
    </p>
    <ul>
      <li>"Drag a postscript onto the paper, or press its slip to put it down."</li>
      <li>
        "It has to share an edge with what it's about, which is marked in the same color. A corner isn't enough."
      </li>
      <li>
        "Pull its tab to wrap its words into another shape, and press its round knob to turn it."
      </li>
      <li>"Nothing may cover other writing, the signature or the stamp."</li>
    </ul>
    <details>
      <summary>"Keys"</summary>
      <shortcuts.Sheet commands={tools.commands}/>
    </details>
    <footer><button class="primary" autofocus on.click={on.close()}>"Got it"</button></footer>
  </dialog.Dialog>
}
