#!/usr/bin/env python3
"""Listens to the keys: their pitch and touch, rubber, Hush and the limiter."""
import cmath
import math
import sys

sys.dont_write_bytecode = True
from driver.listening import RATE, ListeningTest, between, loudness
from driver.script import LETTERS, main

MIDDLE_C = 261.63
BARE = "Title: Untitled"


def strength_at(sound, hertz):
    turn = -2j * math.pi * hertz / RATE
    return 2 * abs(sum(sample * cmath.exp(turn * i) for i, sample in enumerate(sound))) / len(sound)


class TheKeys(ListeningTest):
    def test_a_key_is_heard_in_both_ears_at_its_pitch(self):
        self.open_with(BARE).press("q")
        for ear in "left", "right":
            sound = self.listen(0.5, ear=ear)
            in_tune = strength_at(sound, MIDDLE_C)
            self.assertGreater(in_tune, 0.01)
            for semitones in -12, -1, 1:
                self.assertLess(strength_at(sound, MIDDLE_C * 2 ** (semitones / 12)), in_tune / 10)

    def test_a_gentle_note_stays_gentle_while_the_sound_is_starting(self):
        def loudness_after(keys):
            tab = self.open_with(BARE)
            tab.run("microphone.isHeldBack = true")
            tab.focus("[aria-label=Touch]")
            for key in keys:
                tab.press(key)
            tab.run("microphone.isHeldBack = false")
            return loudness(between(self.listen(0.5), 0.4, 0.5))

        # Home and End choose the softest touch and the hardest.
        gentle = loudness_after(["Home", "q"])
        self.assertLess(loudness_after(["Home", "q", "q", "q", "End"]), 1.5 * gentle)
        self.assertGreater(loudness_after(["End", "q", "Home"]), 4 * gentle)
        self.assertGreater(loudness_after(["Home", "q", "End", "q"]), 4 * gentle)

    def test_a_note_rings_again_once_its_rubber_is_taken_out(self):
        tab = self.open_with("Rubber C4.1 C4.3 30 cm")
        tab.click("Rubber on C4.1 to C4.3 at 30 cm")
        self.expect_a_knock()
        self.wait_for_silence()

        tab.click("Take it out")
        since = self.now()
        tab.press("q")
        self.expect_ringing(since)

    def test_a_hush_leaves_the_halls_echo_and_then_silence(self):
        tab = self.open_with(BARE)
        tab.press("z")
        self.listen(1.5)
        tab.press("Escape")
        self.wait_for_silence()
        end = tab.run("microphone.left.findLastIndex(sample => Math.abs(sample) > 1e-6)")
        ending = tab.run(f"microphone.left.slice({max(end - round(1.4 * RATE), 0)}, {end})")

        # The echo lasts 1.25 s. A note that had faded by itself would be far quieter before that.
        note, echo = loudness(between(ending, 0.0, 0.1)), loudness(between(ending, 0.7, 0.8))
        self.assertGreater(note, 0.0005)
        self.assertLess(echo, note / 10)

    def test_every_key_at_once_is_loud_but_does_not_clip(self):
        tab = self.open_with(BARE)
        tab.focus("[aria-label=Touch]")
        tab.press("End")
        tab.wait_for("document.activeElement.value == '100'")
        tab.run("microphone.isHeldBack = true")
        for letter in LETTERS:
            tab.press(letter)
        tab.run("microphone.isHeldBack = false")
        for ear in "left", "right":
            peak = max(map(abs, self.listen(0.5, ear=ear)))
            self.assertGreater(peak, 0.3)
            self.assertLess(peak, 1.0)


if __name__ == "__main__":
    main()
