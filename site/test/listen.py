#!/usr/bin/env python3
"""Plays the built page in Chromium, and measures what reaches its speakers.

Stet's page tests never run the audio thread, so only this sees the whole way from a key to the
ear. Times are counted in recorded samples, so a slow machine hears the same thing.
"""
import cmath
import math
import sys

sys.dont_write_bytecode = True
from driver.browser import HERE
from driver.script import LETTERS, PageTest, main

RATE = 48_000
MIDDLE_C = 261.63
BARE = "Title: Untitled"

# Of middle C's strings, this leaves only the third to ring on. The soft pedal misses that one.
TWO_STRINGS_DEAD = "Rubber C4.1 C4.2 30 cm"
EVERY_THREE_SECONDS = "\nTempo: 160\nStep 1: C4"


def between(sound, start, end):
    return sound[round(start * RATE):round(end * RATE)]


def loudness(sound):
    return math.sqrt(sum(sample * sample for sample in sound) / len(sound))


def strength_at(sound, hertz):
    turn = -2j * math.pi * hertz / RATE
    return 2 * abs(sum(sample * cmath.exp(turn * i) for i, sample in enumerate(sound))) / len(sound)


class Listening(PageTest):
    prelude = (HERE / "rig.js").read_text()

    def now(self):
        return self.tab.run("microphone.left.length")

    def onset(self, since=0, ear="left"):
        """Waits for a sound after the sample `since`, and returns the sample where it starts."""
        search = f"microphone.{ear}.findIndex((sample, i) => i >= {since} && Math.abs(sample) > 0.001)"
        self.tab.wait_for(f"{search} >= 0")
        return self.tab.run(search)

    def next_turn_of_the_roll(self):
        """A sample just before the roll starts over, at least a second from now."""
        turn = self.onset() - RATE // 10
        while turn < self.now() + RATE:
            turn += 3 * RATE
        return turn

    def listen(self, seconds, since=0, ear="left"):
        start = self.onset(since, ear)
        end = start + round(seconds * RATE)
        self.tab.wait_for(f"microphone.{ear}.length >= {end}")
        self.assertEqual(self.tab.run("microphone.rate"), RATE)
        return self.tab.run(f"microphone.{ear}.slice({start}, {end})")

    def wait_for_silence(self):
        self.tab.wait_for("microphone.left.slice(-4800).every(sample => Math.abs(sample) < 1e-6)")

    def expect_a_knock(self, since=0):
        self.assertLess(self.share_that_lasts(since), 0.01)

    def expect_ringing(self, since=0):
        self.assertGreater(self.share_that_lasts(since), 0.05)

    def share_that_lasts(self, since):
        sound = self.listen(1.2, since)
        return loudness(between(sound, 1.1, 1.2)) / loudness(between(sound, 0.0, 0.1))

    def test_a_key_is_heard_in_both_ears_at_its_pitch(self):
        self.open_with(BARE).press("q")
        for ear in "left", "right":
            sound = self.listen(0.5, ear=ear)
            in_tune = strength_at(sound, MIDDLE_C)
            self.assertGreater(in_tune, 0.01)
            for semitones in -12, -1, 1:
                self.assertLess(strength_at(sound, MIDDLE_C * 2 ** (semitones / 12)), in_tune / 10)

    def test_the_soft_pedal_is_heard_while_it_is_latched(self):
        tab = self.open_with(TWO_STRINGS_DEAD)
        tab.click("Soft pedal")
        tab.press("q")
        self.expect_a_knock()
        self.wait_for_silence()

        tab.click("Soft pedal")
        since = self.now()
        tab.press("q")
        self.expect_ringing(since)

    def test_the_soft_pedal_is_heard_while_shift_is_held(self):
        tab = self.open_with(TWO_STRINGS_DEAD)
        tab.hold_shift(True)
        tab.press("q")
        self.expect_a_knock()

    def test_a_note_keeps_its_pedal_if_shift_changes_while_the_sound_is_starting(self):
        for was_down, expect_its_sound in (True, self.expect_a_knock), (False, self.expect_ringing):
            tab = self.open_with(TWO_STRINGS_DEAD)
            tab.run("microphone.isHeldBack = true")
            tab.hold_shift(was_down)
            tab.press("q")
            tab.hold_shift(not was_down)
            tab.run("microphone.isHeldBack = false")
            expect_its_sound()

    def test_a_gentle_note_stays_gentle_while_the_sound_is_starting(self):
        def loudness_after(keys):
            tab = self.open_with(BARE)
            tab.run("microphone.isHeldBack = true")
            tab.focus("[aria-label=Touch]")
            for key in keys:
                tab.press(key)
            tab.run("microphone.isHeldBack = false")
            return loudness(between(self.listen(0.5), 0.4, 0.5))

        # Home and End choose the softest touch and the hardest.
        gentle = loudness_after(["Home", "q"])
        self.assertLess(loudness_after(["Home", "q", "q", "q", "End"]), 1.5 * gentle)
        self.assertGreater(loudness_after(["End", "q", "Home"]), 4 * gentle)
        self.assertGreater(loudness_after(["Home", "q", "End", "q"]), 4 * gentle)

    def test_the_roll_is_heard_and_follows_the_soft_pedal(self):
        tab = self.open_with(TWO_STRINGS_DEAD + EVERY_THREE_SECONDS)
        tab.click("Soft pedal")
        tab.click("Play the roll")
        self.expect_a_knock()
        tab.click("Soft pedal")
        tab.wait_for("document.querySelector('.moving[data-string=\"38\"]') != null")

    def test_the_roll_loses_a_held_pedal_when_its_tab_is_left(self):
        tab = self.open_with(TWO_STRINGS_DEAD + EVERY_THREE_SECONDS)
        tab.hold_shift(True)
        tab.click("Play the roll")
        self.expect_a_knock()
        tab.run("goBehind()")
        self.expect_ringing(self.next_turn_of_the_roll())

    def test_the_roll_loses_an_object_that_another_tab_takes_out(self):
        tab = self.open_with("Rubber C4.1 C4.3 30 cm" + EVERY_THREE_SECONDS)
        tab.click("Play the roll")
        self.expect_a_knock()
        tab.run("""
          goBehind();
          const key = "piano-chart", newValue = localStorage[key].replace(/Rubber.*/, "");
          localStorage[key] = newValue;
          dispatchEvent(new StorageEvent("storage", { key, newValue, storageArea: localStorage }));
        """)
        tab.wait_for("document.querySelector('.object') == null")
        self.expect_ringing(self.next_turn_of_the_roll())

    def test_a_marked_hole_is_heard_with_its_own_pedal(self):
        self.open_with(TWO_STRINGS_DEAD + EVERY_THREE_SECONDS + "/70/soft").click("Play the roll")
        self.expect_a_knock()
        tab = self.open_with(TWO_STRINGS_DEAD + EVERY_THREE_SECONDS + "/70/full")
        tab.click("Soft pedal")
        tab.click("Play the roll")
        self.expect_ringing()

    def test_a_take_clicks_in_time_and_punches_a_key_by_that_time(self):
        # At this tempo a step lasts 0.75 s, and each click's echo is over before the next.
        tab = self.open_with("Rubber C4.1 C4.3 30 cm\nTempo: 40\nLength: 4")
        tab.run("""
          window.blows = 0;
          const key = document.querySelector("[aria-label='Play C4']");
          new MutationObserver(() => blows += key.matches(".down")).observe(key, { attributeFilter: ["class"] });
        """)
        tab.click("Record")
        first = self.onset()
        for beat in range(1, 5):
            due = first + round(1.5 * beat * RATE)
            self.assertAlmostEqual(self.onset(due - RATE // 5), due, delta=128)
        self.assertEqual(tab.run("document.querySelectorAll('.moving').length"), 0)

        # This is ahead of step 2, so that step should first strike it on the second time round.
        step_one = first + 6 * RATE
        tab.wait_for(f"microphone.left.length > {step_one + round(0.42 * RATE)}")
        tab.press("q")
        again = step_one + round(3.75 * RATE)
        tab.wait_for(f"microphone.left.length > {again + RATE // 2}")
        self.assertIn("Length: 4\nStep 2: C4/70/full\n", tab.saved())
        sound = tab.run(f"microphone.left.slice({again - RATE // 10}, {again + RATE // 10})")
        self.assertGreater(loudness(between(sound, 0.1, 0.2)), 20 * loudness(between(sound, 0.0, 0.09)))

        # A busy page may miss the second blow, which was heard above, but there's never a third.
        self.assertLessEqual(tab.run("blows"), 2)

    def test_a_note_rings_again_once_its_rubber_is_taken_out(self):
        tab = self.open_with("Rubber C4.1 C4.3 30 cm")
        tab.click("Rubber on C4.1 to C4.3 at 30 cm")
        self.expect_a_knock()
        self.wait_for_silence()

        tab.click("Take it out")
        since = self.now()
        tab.press("q")
        self.expect_ringing(since)

    def test_a_hush_leaves_the_halls_echo_and_then_silence(self):
        tab = self.open_with(BARE)
        tab.press("z")
        self.listen(1.5)
        tab.press("Escape")
        self.wait_for_silence()
        end = tab.run("microphone.left.findLastIndex(sample => Math.abs(sample) > 1e-6)")
        ending = tab.run(f"microphone.left.slice({max(end - round(1.4 * RATE), 0)}, {end})")

        # The echo lasts 1.25 s. A note that had faded by itself would be far quieter before that.
        note, echo = loudness(between(ending, 0.0, 0.1)), loudness(between(ending, 0.7, 0.8))
        self.assertGreater(note, 0.0005)
        self.assertLess(echo, note / 10)

    def test_every_key_at_once_is_loud_but_does_not_clip(self):
        tab = self.open_with(BARE)
        tab.focus("[aria-label=Touch]")
        tab.press("End")
        tab.wait_for("document.activeElement.value == '100'")
        tab.run("microphone.isHeldBack = true")
        for letter in LETTERS:
            tab.press(letter)
        tab.run("microphone.isHeldBack = false")
        for ear in "left", "right":
            peak = max(map(abs, self.listen(0.5, ear=ear)))
            self.assertGreater(peak, 0.3)
            self.assertLess(peak, 1.0)


if __name__ == "__main__":
    main()
