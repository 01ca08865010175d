// How to play.
import widgets/dialog
import widgets/shortcuts
import ../state/commands

pub view Help(on.close) {
  <dialog.Dialog class="help" aria-label="How to play" on.close={on.close()}>
    <h2 tabindex="-1" autofocus>"Things to try"</h2>
    <ul>
      <li>"Slide a bolt along its strings. Every place is a different gong."</li>
      <li>"Put rubber on the ½ mark. It kills the note, and leaves the octave ringing."</li>
      <li>
        "Lay paper on a note, and turn the touch down to pp. The string no longer reaches it."
      </li>
      <li>"Pull an object's end across to the next note. Either key now sounds both."</li>
      <li>"Put a bolt on just a note's third string. The soft pedal makes it vanish."</li>
    </ul>
    <div class="columns">
      <div>
        <h3>"Keys for an object that you've picked"</h3>
        <shortcuts.Sheet commands={commands.for_object}/>
      </div>
      <div>
        <h3>"Other keys"</h3>
        <shortcuts.Sheet commands={commands.for_page}/>
      </div>
    </div>
    <footer><button on.click={on.close()}>"Close"</button></footer>
  </dialog.Dialog>
}
