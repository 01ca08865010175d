#!/usr/bin/env python3
"""Copies a note in the built page, with as many objects and holes as there can be."""
import signal
import sys
import unittest

sys.dont_write_bytecode = True
from listening.browser import Browser, Tab

NOTES = [f"{letter}{octave}" for octave in (3, 4)
         for letter in "C C# D D# E F F# G G# A A# B".split()] + ["C5"]
STEPS = [f"Step {step}: " + " ".join(f"{note}/100/soft" for note in NOTES) for step in range(1, 257)]
SAVED = "localStorage['piano-chart']"


def rows(kind, note):
    return [f"{kind} {note}.{string} {note}.{string} {distance} cm"
            for string in (1, 2, 3) for distance in range(16, 112, 12)]


def lines(tab, *starts):
    return [" ".join(line.split()) for line in tab.run(SAVED).splitlines() if line.startswith(starts)]


class CopyingANote(unittest.TestCase):
    def test_half_the_tray_replaces_the_other_half_under_a_full_roll(self):
        browser = Browser()
        self.addCleanup(browser.close)
        chart = "\n".join(rows("Bolt", "C3") + rows("Paper", "C#3") + ["Length: 256"] + STEPS)
        tab = Tab(browser, chart)
        self.addCleanup(tab.close)

        tab.run("document.querySelector('#object-0').focus()")
        tab.click("Copy C3 to")
        tab.click("C#3")
        tab.wait_for(f"!{SAVED}.includes('Paper')")
        self.assertEqual(lines(tab, "Bolt", "Paper"), rows("Bolt", "C3") + rows("Bolt", "C#3"))
        self.assertEqual(lines(tab, "Step"), STEPS)

        tab.click("Undo")
        tab.wait_for(f"{SAVED}.includes('Paper')")
        self.assertEqual(tab.run(SAVED), chart)


if __name__ == "__main__":
    signal.alarm(300)  # If Chromium hangs, this ends the script, and that ends Chromium.
    unittest.main(failfast=True)
