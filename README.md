# Things in the Piano

A prepared piano in a web page. Wedge bolts, rubber and paper among its 75 strings, and its two
octaves become a small percussion orchestra. There are no recordings. Each string is simulated
48,000 times a second, the objects push back on it, and the picture shows those same strings.

It's written in Stet, whose pages are experimental. It has been tried only in Chromium.

    stet run                          # serves it at http://127.0.0.1:8080
    stet prove --thorough
    stet test --thorough --scripts

## Using it

- **Play** by clicking the keys or typing their letters, or press **Play the roll** and let the
  piano play itself. You can punch your own roll. There are no dampers, so Escape hushes it.
- **Prepare** it by dragging an object from the tray, or by clicking the strings. Drag an object to
  move it, pull an end to lay it across more strings, or drag it out of the piano. The arrow keys,
  `-`, `=` and Delete do the same.
- **The soft pedal** latches with a click, and Shift holds it down. Try it with the example
  “Drums under the pedal”.
- **The chart** can be printed, saved as text or sent as a link. A printed one can be typed back
  in, as rows such as `Bolt C4.1 C4.3 40 cm`. The text and the link carry the roll too.

The browser keeps your setup, and changes to it can be undone. An object covers 1 to 9 neighboring
strings and 6 cm of their length, and the tray has 48.

## The rules, and how each is kept

**An object affects only the strings that it touches or links.** It's proved that when an object
pushes, no string moves but those under it. It's also proved that a string is grouped with just the
strings that objects join it to, and that adding an object changes no group that it doesn't touch.
Building the sound from those groups, and rubber's extra damping, are only tested: an object is
dropped into generated, ringing pianos, and every string that it isn't linked to must stay exactly
as it would have been.

**The soft pedal strikes exactly two of a note's three strings, always the same two.** It's proved
that the strings chosen are a note's first two with the pedal down, and all three with it up. That
just those then move is tested, for every note. The third still sounds if an object links it to a
string that's struck.

**Overlapping placements are refused.** It's proved that no spot on a string is ever under two
objects, whether they were dropped, moved or loaded. It's also proved that a refusal changes
nothing, and that a free place is accepted while the tray has an object left. Turning a pointer's
position into a place is only tested.

**Loading a chart restores every object's kind, strings and position.** This is only tested. Every
single object that there can be is written and read back, and so are generated whole charts. A
chart with a bad row is refused whole, with that row's line number.

**Paper buzzes only while a string swings far enough to touch it.** It's proved that the buzz makes
no sound and moves no string unless a measured swing is wider than the paper's gap. The measuring,
and that it does buzz then, are only tested.

How things sound is only tested, by measuring the samples: the strings are in tune, a bolt adds a low
hum and overtones that aren't the note's, and rubber shortens the note. The page's tests can't run
the audio thread, so they watch the same piano running silently. The hall's echo and the limiter
have no tests.

Sound needs https or localhost, and the page says so when it has none. On the machine where this was
written, the examples that were measured took 20 to 40% of the audio thread's time. With 45 of the
longest bolts and every key ringing it took about 90%, so that may crackle on a slower device.

## The code

In site/src, rules/ has the piano, its objects and the chart, and sound/ has the synthesis. Neither
has vars or views. state/ has the page's vars, and views/ draws them.

The page uses Stet's look, icons, data_table, dialog, menus, shortcuts, toasts, tooltips, uploads and
undo. These parts were left out:

- extra/sortable puts rows in order, but these objects go anywhere on the strings.
- extra/zoomable pans by dragging, which here moves objects. On a phone the piano scrolls instead.
- widgets/shortcuts isn't used for the letters that play notes, since those go by a key's position
  and have to work with Shift held.
