#!/usr/bin/env python3
"""Listens to the soft pedal, latched and held."""
import sys
from pathlib import Path

sys.dont_write_bytecode = True
from driver.listening import TWO_STRINGS_DEAD, ListeningTest
from driver.script import main

README = Path(__file__).resolve().parents[2] / "README.md"


class ThePedal(ListeningTest):
    def test_the_soft_pedal_is_heard_while_it_is_latched(self):
        tab = self.open_with(TWO_STRINGS_DEAD)
        tab.click("Soft pedal")
        tab.press("q")
        self.expect_a_knock()
        self.wait_for_silence()

        tab.click("Soft pedal")
        since = self.now()
        tab.press("q")
        self.expect_ringing(since)

    def test_the_readmes_chart_knocks_with_the_pedal_down_and_rings_with_it_up(self):
        tab = self.open_with("Step 1: C3")
        self.paste_in_load(tab, README.read_text(encoding="utf-8").split("```\n")[1])
        tab.wait_for("document.querySelector('dialog') == null")
        self.assertEqual(tab.saved_rows(), ["Rubber C4.1 C4.2 30 cm", "Bolt C4.3 C4.3 42 cm"])
        tab.click("Soft pedal")
        tab.press("q")
        self.expect_a_knock()
        self.wait_for_silence()

        tab.click("Soft pedal")
        since = self.now()
        tab.click("Play the roll")
        self.expect_ringing(since)

    def test_the_soft_pedal_is_heard_while_shift_is_held(self):
        tab = self.open_with(TWO_STRINGS_DEAD)
        tab.hold_shift(True)
        tab.press("q")
        self.expect_a_knock()

    def test_a_note_keeps_its_pedal_if_shift_changes_while_the_sound_is_starting(self):
        for was_down, expect_its_sound in (True, self.expect_a_knock), (False, self.expect_ringing):
            tab = self.open_with(TWO_STRINGS_DEAD)
            tab.run("microphone.isHeldBack = true")
            tab.hold_shift(was_down)
            tab.press("q")
            tab.hold_shift(not was_down)
            tab.run("microphone.isHeldBack = false")
            expect_its_sound()


if __name__ == "__main__":
    main()
