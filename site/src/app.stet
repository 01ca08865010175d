// A prepared piano. Its rules are in rules/, and its sound is made in sound/.
import browser
import widgets/dialog
import widgets/toasts
import widgets/tooltips
import ./rules/recording
import ./state/charts
import ./state/commands
import ./state/pedal
import ./state/playing
import ./state/speakers { BrowserSpeakers, Speakers }
import ./views/console { Controls, Pedal }
import ./views/contents { Contents }
import ./views/desk { Desk }
import ./views/frame { Frame }
import ./views/handles { Handles }
import ./views/inspector { Inspector }
import ./views/keyboard { Keyboard }
import ./views/masthead { Masthead }
import ./views/pianola { Pianola }
import ./views/strings { Strings }
import ./views/tray { Tray }

with Speakers = BrowserSpeakers {}

// However a chart arrives, it's loaded only if it may replace what's in the piano.
claim before charts.load(loaded) { charts.may_replace_with(loaded) returned true }

// A note that the page sounds itself is never recorded.
claim never uses recording.record except [playing.play_key]
claim never uses playing.play_key except [keyboard.play_letter, keyboard.PianoKey]

fn press(event: KeyEvent) {
  pedal.follow_key(event)
  keyboard.play_letter(event)
  commands.press(event, :page)
}

view Page() {
  <main
    class="light"
    on.keydown={press(event)}
    on.keyup={pedal.follow_key(event)}
    on.mount={pedal.follow_pointer_in(element)}
    on.pointerup={speakers.resume()}
  >
    <Masthead/>
    <Stage/>
    <div class="console">
      <Inspector/>
      <Pedal/>
      <Controls/>
    </div>
    if playing.is_mute {
      <p class="alert warning" role="alert">
        "This browser won't play the piano's sound here, so you can only watch the strings."
      </p>
    }
    <Pianola/>
    <Desk/>
    <dialog.ConfirmDialog/>
    <toasts.ToastList/>
    <tooltips.Tooltips/>
  </main>
}

view Stage() {
  <div class="stage">
    <Tray/>
    <p class="swipe-hint">"Tap the strings to drop one in, and swipe to reach the rest."</p>
    <div class="scroller">
      <div class="piano">
        <div id="inside" class="layers"><Frame/><Strings/><Contents/><Handles/></div>
        <Keyboard/>
      </div>
    </div>
  </div>
}
