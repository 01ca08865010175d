# Reviews

## 2027-01-08, at fb7271c

Everything here was seen in the built page, in Chromium. Other keyboard layouts were imitated, by
sending the key, code and modifiers that they send.

### Bugs, worst first

1. **Rows that are typed in after a file was tried are lost.**
   - Input: press Load, and open a file that isn't a chart, such as one that says `shopping list`.
     Replace the text in the box with `Bolt C4.1 C4.3 40 cm` and `Rubber G4.1 G4.2 27 cm`. Press
     Escape, or reload. Press Load again.
   - Right: both rows are still there. README.md says that typed rows are kept until they're loaded,
     and they are if no file was tried first.
   - Seen: the box is empty, with no warning and no way to get them back. It's the same after an
     empty file, and after a good file that was answered with Keep mine.

2. **On a French or Hungarian keyboard, playing a note resizes the object that was just put in.**
   - Input: in an empty piano, press Add to C4, which gives `Bolt C4.1 C4.3 31 cm` and leaves the
     focus on it. On a French keyboard, play G#4 by its key, marked 6 (key `-`, code `Digit6`).
   - Right: G#4 sounds and the bolt stays as it is. README.md says that the keys that play notes go
     by their position, and that recording changes no object.
   - Seen: G#4 sounds, and the bolt is saved as `Bolt C4.1 C4.2 31 cm`. With the bolt clicked during
     a take, that key narrows it, ends the take, and isn't recorded. On a Hungarian keyboard, D#4 and
     A#4 with Shift held for the pedal (`+` on `Digit3`, `=` on `Digit7`) each widen it by a string.

3. **Where # is typed with Option, a sharp's name copies to the wrong note.**
   - Input: the piano has `Bolt C4.1 C4.3 42 cm` and `Rubber F4.1 F4.3 30 cm`. Click the bolt, press
     ⌘C, type `F#4` as on a British Mac, where # is Option+3, and press Enter.
   - Right: that adds `Bolt F#4.1 F#4.3 36 cm`, and the rubber stays. How to play says to type the
     note's name and press Enter, and the ticket lets a copy change only the note that was chosen.
   - Seen: the # is ignored. The rubber is taken out, and `Bolt F4.1 F4.3 36 cm` is added, with no
     message. Undo takes it back.

4. **Save does nothing if the title is very long.**
   - Input: with a chart whose title is 245 letters or more in the piano, press Save.
   - Right: a file is saved, or the page says why not. README.md says that a loaded title has no limit.
   - Seen: no file, and no message on the page. With 230 letters it's saved.

### For the owner to decide

These are deliberate or could be, but each can cost someone work.

- **Work that's removed unasked can be lost for good.** Empty it and then a reload leaves nothing to
  undo. Typing 4 for 48 as the length removes the later holes with no message, and once another tab
  makes any change, they can't be brought back either.
- **A file that's cut short can load as if it were whole.** One cut in the middle of `Length: 48`
  loads as a roll of 4 steps with no holes. A link that's cut short is refused.
- **The menu of notes keeps its nearest guess at a name.** `G`, a pause of 1.1 s, `4` and Enter
  replaces G3's objects. `Eb4` stops on E3, `Bb3` on B4, and the note's own name, `C4`, on C#3.
- **Ordinary copies toward the treble are refused,** which bears on README.md's open question.
  `Bolt C3.1 C3.3 40 cm` with `Rubber C3.1 C3.3 50 cm` can't be copied to C5. Nor can the two
  objects that pressing Add to C4 twice put in be copied to G4.
- **Undo in a take that has no key yet** ends the take, and also takes back the change before it.
- **On a phone, swiping the keys to reach the others plays one,** and in a take that punches a hole.

### What was tried, and held

- All 600 copies from one note to another, in random pianos of up to 48 objects, against a separate
  model. Each chart was loaded through the dialog, and each copy that changed it was undone and
  redone. The model refused 224, and the page agreed on all 600.
- The menu by mouse, by touch, and by typing each note's name, quickly and with Shift.
- Files with a byte order mark, CRLF, CR, UTF-16, huge numbers, the same chart twice, and a title that
  looks like a row. Back and Forward while a link is asking. Storage that's full or blocked.
- Bad lengths, and changing the length and the tempo while the roll plays. The printed layout of 48
  objects and 256 steps, though not its page breaks. Drags cut short by Escape or Delete.
- Takes at tempos 120 and 220, one of them over 3,072 holes. Every key landed on its step.
- The recorded sound. C4 is the same with objects on its neighbors, and with the pedal down, with
  objects on its third string. All 25 keys at full touch and tempo 220 don't clip or run away, bare or
  under 30 of the longest bolts or papers, and Hush silences them.

## 2027-01-08, a second review, at 7e0730c

The code hasn't changed since the review above, so its four bugs are still open. These were seen in
the built page, in Chromium. Touch was emulated.

### Bugs, worst first

1. **Ctrl+Z in the title can cut the roll short, and remove its holes.**
   - Input: on a blank roll of 16 steps, type 64 as the length and press Enter. Punch C4 at steps 1
     and 21, and G4 at step 41. Select the title and type `Gongs`. Press Ctrl+Z twice, which is once
     too often. Then press Save, or click the title and type another.
   - Right: the roll keeps its 64 steps and all three holes, or else loses just the last hole, as it
     would with a second Undo anywhere else. Nobody shortened it, and that wasn't the latest change.
   - Seen: the second Ctrl+Z puts 16 back in the Length field and moves the focus there, while the
     roll still has 64 steps. The next click cuts it to 16, with no message. The saved file and the
     browser's copy have only `Step 1: C4`. Undo brings the rest back, but not after a reload.

2. **Ctrl+Z straight after a wrong length seems to undo it, but the holes stay lost.**
   - Input: load `Length: 48`, `Step 1: C4`, `Step 20: E4` and `Step 48: G4`. Type 4 as the length,
     press Enter, and press Ctrl+Z. Then click elsewhere, such as on Hush.
   - Right: the roll has 48 steps and all three holes. How to play gives Ctrl+Z as Undo, and README.md
     says that Undo brings back what a shorter length removes.
   - Seen: the field says 48 while the roll has 4 steps. After the click the roll has 48 again, so it
     looks restored, but steps 20 and 48 are blank. Pressing Undo then shortens it to 4 again, and
     only a second Undo brings the holes back.

3. **On a touch screen, the soft pedal does nothing while a finger is on a key.**
   - Input: hold C4 with one finger, and tap the pedal with another. Or press Record, hold the pedal,
     play C4 with another finger, and let go of both.
   - Right: the pedal latches, as it does when it's tapped alone. A tablet has no Shift, so that's the
     only way to change it in the middle of a piece, and chords of several fingers do work.
   - Seen: the pedal stays up both times, and the take has `C4/70/full`.

### For the owner to decide

- **A chart that was saved as Windows-1252, with a title such as `Étude`,** gets “That file isn't a
  chart”, and its text isn't shown to be mended.
- **A long loaded title is cut short on the printed sheet,** at about 60 letters, so two titles that
  differ only at the end print alike.
- **While a roll of more than 16 steps plays, it can't be scrolled to another part.** It jumps back
  to the playing step, so a later hole can't be changed without stopping.
- The count-in shows 5 for about 20 ms before its 4, at some tempos, such as 90 and 170.

### What was tried, and held

- 2,000 random clicks, drags, stretches, keys, takes and Undos, with keys pressed in mid-drag. The
  piano, the sheet and the saved chart always agreed, nothing overlapped, and playing or recording
  changed no object. Undoing everything gave the first chart, and redoing it gave the last.
- Page breaks in a PDF of 48 objects and 64 steps of chords. Printing in dark mode with Load open.
- Double clicks on menus, questions and the strings. A held Enter or Delete. Letters typed into a
  menu or a dialog during a take. The inspector's buttons at eight sizes of screen.
- Thirteen odd titles, with control characters, half an emoji or Hebrew, through a reload and a link.
  A link that arrives during another question. Typed rows in a second tab, after closing the first.
- Two tabs punching in turn, Back to a page whose chart another tab had changed, and sound that's
  suspended in a take. A browser killed 62 s after a change kept the chart and the typed rows. Five
  minutes of the roll didn't grow the page's memory.
- The simulated piano, through `stet eval`. In 30 runs of moving objects on ringing strings, paper
  began to buzz only when a string's real swing reached it, never missed one, and everything died
  away. Rubber at ½ leaves the octave on all 25 notes, and rubber deadens four sampled notes at every
  distance. Repeated blows at pp didn't build up to reach paper.
