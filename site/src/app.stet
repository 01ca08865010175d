import ./state/playing
import ./state/setup
import ./state/speakers { BrowserSpeakers, Speakers }
import ./views/keyboard { Keyboard }
import ./rules/layout
import ./views/frame { Frame }
import ./views/objects { Placed }
import ./views/strings { Strings }

with Speakers = BrowserSpeakers {}

view Page() {
  <main class="light" on.keydown={keyboard.play_letter(event)} on.pointerup={speakers.resume()}>
    <header class="masthead"><h1>"Things in the Piano"</h1></header>
    <div class="layers">
      <Frame/>
      <Strings/>
      <svg viewBox="0 0 {layout.width} {layout.height}" role="img" aria-label="Inside the piano">
        for i, thing in setup.preparation.things key i { <Placed thing={thing}/> }
      </svg>
    </div>
    <Keyboard/>
    if playing.is_mute {
      <p class="alert warning" role="alert">
        "This browser won't play the piano's sound here, so you can only watch the strings."
      </p>
    }
  </main>
}
