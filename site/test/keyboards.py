#!/usr/bin/env python3
"""Presses keys as other countries' keyboards send them. Stet's page tests have only a US one."""
import string
import sys

sys.dont_write_bytecode = True
from driver.browser import SAVED, code_of
from driver.script import LETTERS, NOTES, PageTest, main

BOLT = "Bolt C4.1 C4.3 31 cm"

# Some layouts put even these among the letters.
NAMED_KEYS = ["ArrowLeft", "ArrowRight", "ArrowUp", "ArrowDown", "Delete", "Backspace", "Escape", "Enter"]


class Keyboards(PageTest):
    def setUp(self):
        self.open_with(BOLT)

    def press(self, key, code, shift=False):
        self.tab.hold_shift(shift)
        self.tab.press(key, code)

    def test_french_and_hungarian_keys_are_recorded_and_resize_nothing(self):
        self.tab.click("Record")
        self.tab.wait_for("document.querySelector('.step.playing') != null")
        self.tab.focus(".object")
        for key, code, shift, hole in [("-", "Digit6", False, "G#4/70/full"),
                                       ("+", "Digit3", True, "D#4/70/soft"),
                                       ("=", "Digit7", True, "A#4/70/soft")]:
            self.press(key, code, shift)
            self.assertEqual(self.tab.saved_rows(), [BOLT])
            self.assertIn(hole, self.tab.saved())
            self.assertEqual(self.tab.run("document.querySelector('.record').ariaPressed"), "true")

        self.press("-", "Minus")
        self.assertEqual(self.tab.saved_rows(), ["Bolt C4.1 C4.2 31 cm"])

    def test_each_keyboard_has_keys_that_narrow_and_widen_with_or_without_the_pedal(self):
        self.tab.focus(".object")
        for keyboard, shift, narrowing, widening in [
            ("US", False, ("-", "Minus"), ("=", "Equal")),
            ("French", False, (")", "Minus"), ("=", "Equal")),
            ("French", True, ("°", "Minus"), ("+", "Equal")),
            ("Hungarian", False, ("ü", "Minus"), ("ó", "Equal")),
            ("Hungarian", True, ("Ü", "Minus"), ("Ó", "Equal")),
            ("Swedish", False, ("-", "Slash"), ("+", "Minus")),
            ("Turkish", True, ("_", "Equal"), ("=", "Digit0")),
        ]:
            self.press(*narrowing, shift)
            self.assertEqual(self.tab.saved_rows(), ["Bolt C4.1 C4.2 31 cm"], keyboard)
            self.press(*widening, shift)
            self.assertEqual(self.tab.saved_rows(), [BOLT], keyboard)

    def test_a_key_that_plays_a_note_does_nothing_else_whatever_it_types(self):
        state = f"""[{SAVED}, document.activeElement.id, document.querySelector('.inspector strong').textContent,
          document.querySelector('.add').textContent]"""
        self.tab.focus(".object")
        for focused in ".object", "#hole-1-1":
            self.tab.focus(focused)
            before = self.tab.run(state)[:3]
            for turn, key in enumerate(NAMED_KEYS + list(string.punctuation + " ")):
                for shift in False, True:
                    note = (2 * turn + shift) % 25
                    self.press(key, code_of(LETTERS[note]), shift)
                    self.assertEqual(self.tab.run(state), before + [f"Add to {NOTES[note]}"], (key, shift))


if __name__ == "__main__":
    main()
