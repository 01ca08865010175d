import ./state/playing
import ./state/setup
import ./state/speakers { BrowserSpeakers, Speakers }
import ./views/keyboard { Keyboard }
import ./rules/layout
import ./views/console { Controls, Pedal }
import ./views/frame { Frame }
import ./views/objects { Placed }
import ./views/strings { Strings }

with Speakers = BrowserSpeakers {}

fn press(event: KeyEvent) {
  playing.hold_pedal(event.shift and not event.in_text_field)
  keyboard.play_letter(event)
}

view Page() {
  <main
    class="light"
    on.keydown={press(event)}
    on.keyup={playing.hold_pedal(event.shift and not event.in_text_field)}
    on.pointerup={speakers.resume()}
  >
    <header class="masthead"><h1>"Things in the Piano"</h1></header>
    <div class="layers">
      <Frame/>
      <Strings/>
      <svg viewBox="0 0 {layout.width} {layout.height}" role="img" aria-label="Inside the piano">
        for i, thing in setup.preparation.things key i { <Placed thing={thing}/> }
      </svg>
    </div>
    <Keyboard/>
    <div class="console">
      <div></div>
      <Pedal/>
      <Controls/>
    </div>
    if playing.is_mute {
      <p class="alert warning" role="alert">
        "This browser won't play the piano's sound here, so you can only watch the strings."
      </p>
    }
  </main>
}
