# Things in the Piano

This is a prepared piano in a web page. You wedge bolts, rubber and paper among its 75 strings, and
its two octaves become a small percussion orchestra. A bolt clangs like a gong, rubber deadens a note
to a knock, and paper buzzes while a string swings into it. There are no recordings. Each string is
simulated 48,000 times a second, and the picture shows those same strings.

## Running it

Run this in the project's folder, and open http://127.0.0.1:8080.

    stet run

The page is written in Stet, whose pages are experimental, and it has been tried only in Chromium.
Sound needs https or localhost, and the page says so when it has none.

## Preparing a note, playing it and keeping it

1. **Prepare a note.** The piano opens with an example in it, so press Empty it. Then drag a bolt from
   the tray onto the strings above C4, or click the strings to drop one there. Drag the bolt to move
   it, pull an end to lay it across more strings, or drag it out of the piano to remove it.
2. **Play it.** Click C4, or type Q, which is the letter on that key. Every place on the strings gives
   a different gong. There are no dampers, so press Hush or Escape to stop the sound.
3. **Try the soft pedal.** A click latches it, and Shift holds it down. Each note has three strings,
   and with the pedal down, its hammer strikes only the first two.
4. **Let the piano play itself.** Click the roll under the keys to punch holes, and press Play the
   roll. You can also press Record, and punch them by playing.
5. **Keep the chart.** The chart at the foot of the page records the objects and the roll. You can
   print it, save it as text or copy a link to it. Load opens a saved chart, or takes the rows of a
   printed one as you type them. The browser also keeps your chart, and Undo takes back a change.

## A chart to try

Press Load, paste in these lines, and press Load these rows. If the piano has your own work in it, the
page asks first.

```
Title: Knock and gong
Rubber C4.1 C4.2 30 cm
Bolt C4.3 C4.3 42 cm
Length: 8
Step 1: C4
```

The first row lays rubber across C4's first and second strings, 30 cm from the end by the keys. The
second puts a bolt on its third string alone. Play C4, or press Play the roll, which strikes it every
two seconds.

- With the pedal up, you hear the rubber's knock, and the bolt's gong rings on after it.
- With the pedal down, the hammer misses the bolt's string, so you hear only the knock.

The example “Drums under the pedal” does the same across the keyboard.

## What is proved, and what is only tested

These commands check everything. The second needs Chromium and Python 3.

    stet prove --thorough
    stet test --thorough --scripts

The proofs are about the rules and the simulated piano. The page around them is only tested: what a
click or a key does, that it hands the right objects, roll, touch and pedal to a rule or to the
piano, and that it keeps and shows the answer.

**An object affects only the strings that it touches or links.** Strings that objects join together
make up a voice.

- Proved: each string is in just one voice, with just the strings that objects join it to. Adding an
  object changes no voice that it doesn't touch.
- Proved: the piano has just the objects that it was last sent, and a string is damped only by those
  that are on it now. Each voice's strings move exactly as they would with nothing else in the piano.
- Only tested: what happens within a voice, which is where an object pushes, and how hard it pushes
  and damps. So are a voice ringing on through a change, and mixing the voices. Generated pianos are
  compared with a plain one that has no voices, and with themselves after objects are changed.

**The soft pedal strikes exactly two of a note's three strings, always the same two.**

- Proved: a blow lands on a note's first two strings with the pedal down, on all three with it up,
  and on no other. Each key is struck once, with the touch and the pedal that it was sent with. If
  several blows are waiting on one string, only the latest lands.
- Only tested: that a struck string then moves, and that a key which has to wait for the sound to
  start keeps the touch and the pedal that it was pressed with. So is working the pedal, by several
  fingers at once. Those are emulated, and no real tablet has been tried.

**Overlapping placements are refused.**

- Proved: no spot on a string is ever under two objects, whether they were dropped, moved, copied or
  loaded. A refusal changes nothing, and a free place is accepted while the tray has an object left.

**Loading a chart restores every object's kind, strings and position, and the whole roll.**

- Proved: a chart that's written as text is read back with the same objects, length, tempo, holes and
  marks, whatever its title.
- Proved: reading any text gives just the objects that its rows name. If it gives a tempo, a length
  or a hole twice, the last counts. It's refused just when it's blank, or has a bad line, an overlap,
  a step past its length, or more than 48 objects. rules/notation.stet says what a line means.
- Proved: no line that's read has an LF or a CR left in it. That a CR, alone or before an LF, ends
  just one line is only tested.
- Only tested: carrying the text in a file, a link or the browser's storage, and putting the chart
  that was read into the piano. So are the printed sheet, getting the title back, and a refusal's
  wording and line number. site/test/paste_sheet.py pastes the sheet's text in Chromium.

**Loading asks before it replaces your work.**

- Proved: a chart is loaded only after a yes, or after the page has found none of your own work in
  the piano. A new length removes the holes past it, and changes no other.
- Only tested: finding your own work, and keeping another tab's changes.

**Rows that you typed are kept until they're loaded.**

- Only tested: drawn runs of typing, files, loads, Escapes and reloads are compared with a plain
  model.

**The roll's length changes only when you enter one, load a chart, undo or redo. Undoing a shorter
length brings back every hole that it removed.**

- Only tested: drawn runs of typing, Undo and Redo, in the fields and in the dialogs, are compared
  in Chromium with a plain model.

**A marked hole strikes the same strings, just as hard, as its key does.**

- Proved: the roll strikes a note only where it has a hole. A marked hole's blow has the hole's own
  touch and pedal, and a plain hole's has the latest that the piano was sent.
- Only tested: that every hole is struck, in order and on time. Generated holes are compared with
  their keys, sample for sample.

**Playing never changes an object, and recording changes no hole but those that were played.**

- Proved: recording a key marks one hole, and changes nothing else on the chart. Given the key's
  time, that hole is at the nearest step, or the later on a tie. A key that's more than half a step
  before step 1 marks none.
- Proved: the roll strikes nothing in the count-in, and skips a key that it's told was played ahead of
  its step. The compiler checks that only the keys can record a note, so one that the page sounds by
  itself isn't recorded.
- Only tested: that the hole gets the touch and the pedal that the key was played with, finding the
  key's time, and telling the roll which keys were ahead. So are the count-in's length, the click,
  ending a take and undoing it. Generated takes are compared with a plain model.
- Only tested: that a note's key does nothing else, whatever it types. site/test/keyboards.py imitates
  other countries' keyboards in Chromium.

**Copying a note changes no object but those that lie wholly on the new note, and nothing on the
roll. One Undo takes it back.**

- Proved: a copy changes nothing else, and the new note's own objects are then just the copies. Each
  has the same kind and string numbers, at the rounded distance or the nearest that's allowed.
- Proved: a copy is refused just when objects would overlap, the tray would run out, or the selected
  object has gone or reaches another note. A refusal changes nothing.
- Only tested: Undo, choosing the note from the menu, its sound, the selection and a refusal's
  wording. Generated copies are compared with moving objects by hand, and every note's name is typed,
  rightly and with a slip. site/test/copy_note.py copies and undoes in Chromium, with all 48 objects
  and a full roll.

**Paper buzzes only while a string swings far enough to touch it.**

- Proved: paper makes no sound and pushes no string unless the swing that it measures is wider than
  its gap.
- Only tested: that it measures the string's real swing, and that it does buzz then.

**The piano sounds as it should, and keeps sounding.**

- Proved: once the piano has started, nothing that it's sent or that it plays can crash it.
- Only tested, by measuring the samples: the strings are in tune, a bolt adds a low hum and overtones
  that aren't the note's, rubber shortens the note, and a piano that's packed with objects dies away.
- Only tested: the way from a key to the speakers. The page's tests watch the same piano running
  silently. The listen_ scripts in site/test record the built page in Chromium, to check the pitch,
  the pedal, the chart above, the roll, a take and its click, taking rubber out, Hush, the hall's echo
  and the limiter. They imitate a hidden tab by holding back the frames.

## The finer rules

### Objects

- An object covers 1 to 9 neighboring strings and 6 cm of their length, and the tray has 48.
- The arrow keys move the object that has the focus, `-` narrows it, `=` widens it, and Delete takes
  it out.
- An object slides to fit a shorter string. Widening `Bolt G3.1 G3.3 96 cm` moves it to 90 cm, where
  it stays if it's narrowed again.
- An object that links strings joins their voices, so a third string still sounds under the soft
  pedal if it's linked to one that's struck. Paper links its strings even while none of them reaches
  it, so they're heard from one place between the speakers.

### Keys and the pedal

- The letters that play notes go by their place on the keyboard, and such a key does nothing else.
  Any other key that types `-` or `_` narrows an object, and one that types `=` or `+` widens it.
- Some keyboards have those marks on a note's key, so the two keys before Backspace narrow and widen
  too. They are `)` and `=` on a French keyboard, and `ü` and `ó` on a Hungarian one.
- A finger latches or releases the pedal as it lands, whatever other fingers are doing. So a swipe
  that begins on the pedal works it, and doesn't scroll the page.

### Copying a note

- Select an object that lies wholly on a note, and choose another note from the menu under the keys,
  such as Copy C4 to. Ctrl+C or ⌘C on the object opens that menu too.
- Every object that lies wholly on the note is copied to the same strings of the new one, at the same
  fraction of their length. That's rounded to the nearest centimeter, up on a half, and kept clear of
  the hammers and the bridge. Objects that lay wholly on the new note go back to the tray.
- The new note sounds unless the roll is playing, and the selection stays where it is.
- If the copies don't all fit, the whole copy is refused, with the reason. One may land on an object
  that reaches in from the next note, two may meet on shorter strings, or the tray may run out.
- Copying to a note that already has just those objects sounds it, but isn't a change. Like a copy
  that's refused, it leaves nothing to undo, and doesn't end a take.
- In the menu, you choose by the arrows or the pointer, or type a name. The menu shows what you've
  typed. Backspace mends it, and an arrow that moves in the menu drops it.
- Once you're typing, Enter copies only to the note with exactly that name, in either case and at any
  speed. Anything else, such as `G`, `Bb3` or the note's own name, changes nothing, and the page says
  why.

### The roll

- The roll has 1 to 256 steps, two to a beat, and loops at its end. Shortening it removes the later
  holes. Blank roll removes every hole, and keeps the length and the tempo.
- You enter a length by Enter, by the field's arrows or by leaving the field, which otherwise shows
  the roll's real length. A bad one is dropped, with the reason.
- A plain hole follows the touch slider and the pedal. A marked one has its own touch, from 10 to 100,
  and its own pedal, soft or full, though the hammers are still drawn where the real pedal puts them.
  The example “Knock and answer” is all marked holes.
- Choose Plain, Full or Soft above the roll. A click or Enter then punches that kind of hole, changes
  one to it, or fills one that's already like it.

### Recording a take

- Record counts in four beats, and then plays the roll round and round, with a click on each beat.
- Each key that you play punches a marked hole at the nearest step, or the later on a tie, in place of
  any that its note had there. In the count-in, only a key within half a step of step 1 does so.
- A key that's ahead of its step isn't struck again until the next time round.
- Stopping the roll, Hush, Undo or any other change to the chart ends the take, even if another tab
  made the change. The roll stops too, so that nobody goes on playing in the belief that it's kept.

### Charts

- A chart gives each object as a row, such as `Bolt C4.1 C4.3 40 cm`. It gives the roll as lines such
  as `Tempo: 120`, `Length: 48` and `Step 3: C4/85/soft G4`, where G4 is plain. The sheet prints those
  under its table, unless the roll has no holes.
- The roll's lines may stand anywhere, and a chart that has none gives a blank roll. The last length
  counts, or 16 if there's none, and so does the last hole for a note and step.
- A bad length, a bad mark or a step past the length refuses the chart, and the page names that line.
- Load keeps whatever you last typed or edited in its box. A file that you only open leaves your rows
  alone, but once you edit its text, that's kept in their place.

### Undo

- A take and a title are saved at each key, and one Undo takes back the whole of either.
- In the Length field and the title, Ctrl+Z or ⌘Z first takes back what you're typing, and is then the
  page's Undo. Redo works there too, but the Undo in the browser's own Edit menu does nothing.
- Empty it, Blank roll, a shorter length, a take and copying a note remove things without asking, and
  only Undo brings those back.
- Undo's history ends at a reload, or when another tab makes a change. After that, no earlier change
  or load can be taken back.

## Limits

- A browser that's killed can lose up to a minute of changes.
- The title's field takes 40 characters, but a loaded title has no limit. Save gives no file and no
  message when one is very long, such as 245 letters or 90 Japanese ones. A long title is also cut
  short on the printed sheet.
- A file over 100,000 bytes can't be opened, though its text can be pasted. The fullest chart takes
  84 KB, apart from its title.
- A file that's cut short can load as if it were whole. One in Windows-1252 with an accent is refused.
- A step that wraps on the printed sheet has to be typed back in as one line.
- Undo in a take that has no key yet ends it, and takes back the change before it.
- Recording doesn't allow for slow speakers. A key is timed by when the piano makes its sound, so
  with wireless headphones, a finger that lands on the click may be punched a step late.
- At some tempos, such as 90, the count-in flashes 5 before its 4.
- A long roll can't be scrolled away from its playing step.
- On a touch screen, a swipe across the keys plays one. Hush, Record and Play the roll ignore a tap
  while a finger is on a key.

## How fast it is

On the machine where this was written, the examples that were measured took 20 to 40% of the audio
thread's time. With 45 of the longest bolts and every key ringing it took about 90%, so that may
crackle on a slower device.

A key that's being recorded is saved before it's sent to the piano. That mostly took under 10 ms on
a roll of 16 steps, 10 to 45 ms on 256 steps of chords, and up to 75 ms with all 6,400 holes punched.
The wait doesn't move its hole. On that full roll, each of Undo's 1,000 steps takes 0.35 MB.

## The code

The program is in site/src.

- rules/ has the piano, its objects, the roll and the chart, and sound/ has the synthesis. Neither has
  vars or views. writing.stet and reading.stet turn a chart into text and back.
- state/ has the page's vars. setup.stet keeps the chart and its Undo, transport.stet keeps a take,
  and commands.stet has the shortcuts.
- views/ draws the page.

The page's tests are beside app.stet, and share visitor.tests. The scripts in site/test drive the
built page in Chromium, through driver/. proofs/ has the proofs that took Stet a long search.

The page uses Stet's look, icons, data_table, dialog, menus, shortcuts, toasts, tooltips, uploads and
undo. These parts were left out:

- extra/sortable puts rows in order, but these objects go anywhere on the strings.
- extra/zoomable pans by dragging, which here moves objects. On a phone the piano scrolls instead.
- A loop's `row_height` draws only the rows in view, but Tab has to reach the roll's focused hole
  wherever the roll has scrolled to. A long roll has the browser skip the other rows' layout instead.
- widgets/shortcuts isn't used for the letters that play notes, since those go by a key's position
  and have to work with Shift held.
- widgets/combobox would give the copy menu a field to type in, but would change how its arrows and
  pointer choose. The menu stays, and the page reads a typed name in place of the menu's own search.
