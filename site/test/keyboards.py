#!/usr/bin/env python3
"""Presses keys as other countries' keyboards send them. Stet's page tests have only a US one."""
import signal
import string
import sys
import unittest

sys.dont_write_bytecode = True
from listening.browser import Browser, Tab

BOLT = "Bolt C4.1 C4.3 31 cm"
SAVED = "localStorage['piano-chart']"
NOTES = [f"{letter}{octave}" for octave in (3, 4)
         for letter in "C C# D D# E F F# G G# A A# B".split()] + ["C5"]
PLACES = [f"Digit{mark}" if mark.isdigit() else f"Key{mark}" for mark in "ZSXDCVGBHNJMQ2W3ER5T6Y7UI"]

# Some layouts put even these among the letters.
NAMED_KEYS = ["ArrowLeft", "ArrowRight", "ArrowUp", "ArrowDown", "Delete", "Backspace", "Escape", "Enter"]


class Keyboards(unittest.TestCase):
    @classmethod
    def setUpClass(cls):
        cls.browser = Browser()
        cls.addClassCleanup(cls.browser.close)

    def setUp(self):
        self.tab = Tab(self.browser, BOLT)
        self.addCleanup(self.tab.close)

    def focus(self, selector):
        self.tab.run(f"document.querySelector('{selector}').focus()")

    def press(self, key, code, shift=False):
        self.tab.hold_shift(shift)
        self.tab.press(key, code)

    def objects(self):
        return [" ".join(line.split()) for line in self.tab.run(SAVED).splitlines() if line.endswith("cm")]

    def test_french_and_hungarian_keys_are_recorded_and_resize_nothing(self):
        tab = self.tab
        tab.click("Record")
        tab.wait_for("document.querySelector('.step.playing') != null")
        self.focus(".object")
        for key, code, shift, hole in [("-", "Digit6", False, "G#4/70/full"),
                                       ("+", "Digit3", True, "D#4/70/soft"),
                                       ("=", "Digit7", True, "A#4/70/soft")]:
            self.press(key, code, shift)
            self.assertEqual(self.objects(), [BOLT])
            self.assertIn(hole, tab.run(SAVED))
            self.assertEqual(tab.run("document.querySelector('.record').ariaPressed"), "true")

        self.press("-", "Minus")
        self.assertEqual(self.objects(), ["Bolt C4.1 C4.2 31 cm"])

    def test_each_keyboard_has_keys_that_narrow_and_widen_with_or_without_the_pedal(self):
        self.focus(".object")
        for keyboard, shift, narrowing, widening in [
            ("US", False, ("-", "Minus"), ("=", "Equal")),
            ("French", False, (")", "Minus"), ("=", "Equal")),
            ("French", True, ("°", "Minus"), ("+", "Equal")),
            ("Hungarian", False, ("ü", "Minus"), ("ó", "Equal")),
            ("Hungarian", True, ("Ü", "Minus"), ("Ó", "Equal")),
            ("Swedish", False, ("-", "Slash"), ("+", "Minus")),
            ("Turkish", True, ("_", "Equal"), ("=", "Digit0")),
        ]:
            self.press(*narrowing, shift)
            self.assertEqual(self.objects(), ["Bolt C4.1 C4.2 31 cm"], keyboard)
            self.press(*widening, shift)
            self.assertEqual(self.objects(), [BOLT], keyboard)

    def test_a_key_that_plays_a_note_does_nothing_else_whatever_it_types(self):
        state = f"""[{SAVED}, document.activeElement.id, document.querySelector('.inspector strong').textContent,
          document.querySelector('.add').textContent]"""
        self.focus(".object")
        for focused in ".object", "#hole-1-1":
            self.focus(focused)
            before = self.tab.run(state)[:3]
            for turn, key in enumerate(NAMED_KEYS + list(string.punctuation + " ")):
                for shift in False, True:
                    note = (2 * turn + shift) % 25
                    self.press(key, PLACES[note], shift)
                    self.assertEqual(self.tab.run(state), before + [f"Add to {NOTES[note]}"], (key, shift))


if __name__ == "__main__":
    signal.alarm(300)  # If Chromium hangs, this ends the script, and that ends Chromium.
    unittest.main(failfast=True)
