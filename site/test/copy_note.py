#!/usr/bin/env python3
"""Copies a note in the built page, with as many objects and holes as there can be."""
import sys

sys.dont_write_bytecode = True
from driver.browser import SAVED
from driver.script import NOTES, PageTest, main

STEPS = [f"Step {step}: " + " ".join(f"{note}/100/soft" for note in NOTES) for step in range(1, 257)]


def rows(kind, note):
    return [f"{kind} {note}.{string} {note}.{string} {distance} cm"
            for string in (1, 2, 3) for distance in range(16, 112, 12)]


class CopyingANote(PageTest):
    def test_half_the_tray_replaces_the_other_half_under_a_full_roll(self):
        chart = "\n".join(rows("Bolt", "C3") + rows("Paper", "C#3") + ["Length: 256"] + STEPS)
        tab = self.open_with(chart)

        tab.focus("#object-0")
        tab.click("Copy C3 to")
        tab.click("C#3")
        tab.wait_for(f"!{SAVED}.includes('Paper')")
        self.assertEqual(tab.saved_rows(), rows("Bolt", "C3") + rows("Bolt", "C#3"))
        self.assertEqual(tab.saved_lines("Step"), STEPS)

        tab.click("Undo")
        tab.wait_for(f"{SAVED}.includes('Paper')")
        self.assertEqual(tab.saved(), chart)


if __name__ == "__main__":
    main()
