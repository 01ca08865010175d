#!/usr/bin/env python3
"""Listens to the roll as it plays, in front or behind another tab."""
import sys

sys.dont_write_bytecode = True
from driver.listening import RATE, TWO_STRINGS_DEAD, ListeningTest
from driver.script import main

EVERY_THREE_SECONDS = "\nTempo: 160\nStep 1: C4"


class TheRoll(ListeningTest):
    def next_turn_of_the_roll(self):
        """A sample just before the roll starts over, at least a second from now."""
        turn = self.onset() - RATE // 10
        while turn < self.now() + RATE:
            turn += 3 * RATE
        return turn

    def test_the_roll_is_heard_and_follows_the_soft_pedal(self):
        tab = self.open_with(TWO_STRINGS_DEAD + EVERY_THREE_SECONDS)
        tab.click("Soft pedal")
        tab.click("Play the roll")
        self.expect_a_knock()
        tab.click("Soft pedal")
        tab.wait_for("document.querySelector('.moving[data-string=\"38\"]') != null")

    def test_the_roll_loses_a_held_pedal_when_its_tab_is_left(self):
        tab = self.open_with(TWO_STRINGS_DEAD + EVERY_THREE_SECONDS)
        tab.hold_shift(True)
        tab.click("Play the roll")
        self.expect_a_knock()
        tab.run("goBehind()")
        self.expect_ringing(self.next_turn_of_the_roll())

    def test_the_roll_loses_an_object_that_another_tab_takes_out(self):
        tab = self.open_with("Rubber C4.1 C4.3 30 cm" + EVERY_THREE_SECONDS)
        tab.click("Play the roll")
        self.expect_a_knock()
        tab.run("""
          goBehind();
          const key = "piano-chart", newValue = localStorage[key].replace(/Rubber.*/, "");
          localStorage[key] = newValue;
          dispatchEvent(new StorageEvent("storage", { key, newValue, storageArea: localStorage }));
        """)
        tab.wait_for("document.querySelector('.object') == null")
        self.expect_ringing(self.next_turn_of_the_roll())

    def test_a_marked_hole_is_heard_with_its_own_pedal(self):
        self.open_with(TWO_STRINGS_DEAD + EVERY_THREE_SECONDS + "/70/soft").click("Play the roll")
        self.expect_a_knock()
        tab = self.open_with(TWO_STRINGS_DEAD + EVERY_THREE_SECONDS + "/70/full")
        tab.click("Soft pedal")
        tab.click("Play the roll")
        self.expect_ringing()


if __name__ == "__main__":
    main()
