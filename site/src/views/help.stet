// How to play.
import widgets/dialog
import widgets/shortcuts
import ../state/commands

pub view Help(on.close) {
  <dialog.Dialog class="help" aria-label="How to play" on.close={on.close()}>
    <h2 tabindex="-1" autofocus>"Things to try"</h2>
    <ul>
      <li>"Slide a bolt along its strings. Every place is a different gong."</li>
      <li>"Put rubber on the ½ mark. It kills the note, and leaves the octave ringing."</li>
      <li>
        "Lay paper on a note, and turn the touch down to pp. The string no longer reaches it."
      </li>
      <li>"Pull an object's end across to the next note. Either key now sounds both."</li>
      <li>"Put a bolt on just a note's third string. The soft pedal makes it vanish."</li>
    </ul>
    <h3>"Preparing one note like another"</h3>
    <ul>
      <li>
        "Pick an object that lies wholly on one note's strings, and choose another note from the Copy menu under the keys. Ctrl+C or ⌘C opens it too. Then type the note's whole name, such as F#4, or use the up and down arrows, and press Enter."
      </li>
      <li>
        "Every object that lies wholly on the note is copied, to the same fraction of the new note's strings. Those that lay wholly on the new note go back to the tray. One that reaches another note stays as it is."
      </li>
      <li>
        "Your object stays picked, so you can go straight on to the next note. One Undo takes a copy back. If the copies would overlap anything, or the tray has too few, nothing changes."
      </li>
    </ul>
    <h3>"Recording"</h3>
    <ul>
      <li>
        "Set the roll's length and tempo, and press Record. After four clicks, the roll goes round and round."
      </li>
      <li>
        "Each key that you play punches a hole at the nearest step, marked with your touch and pedal. It replaces only that note's hole, so you can add more each time round."
      </li>
      <li>
        "Stop the roll, Hush or change anything on the chart, and the take ends and is kept. One Undo takes it all back."
      </li>
      <li>
        "A marked hole shows its touch, and is dark for full or pale for soft. To change one, choose Plain, Full or Soft above the roll. Then click the hole, or reach it by the arrow keys and press Enter."
      </li>
    </ul>
    <div class="columns">
      <div>
        <h3>"Keys for an object that you've picked"</h3>
        <shortcuts.Sheet commands={commands.for_object}/>
      </div>
      <div>
        <h3>"Other keys"</h3>
        <shortcuts.Sheet commands={commands.for_page}/>
      </div>
    </div>
    <p>
      "A key that plays a note does nothing else. If your keyboard has - or = on one, use the two keys before Backspace. On a French keyboard, ) narrows an object and = widens it. On a Hungarian one, ü narrows and ó widens."
    </p>
    <footer><button on.click={on.close()}>"Close"</button></footer>
  </dialog.Dialog>
}
