#!/usr/bin/env python3
"""Copies the chart's table in Chromium, and loads it. Stet's page tests can't select text."""
import signal
import sys
import unittest

sys.dont_write_bytecode = True
from listening.browser import Browser, Tab


class Copying(unittest.TestCase):
    @classmethod
    def setUpClass(cls):
        cls.browser = Browser()
        cls.addClassCleanup(cls.browser.close)

    def open_with(self, chart):
        tab = Tab(self.browser, chart)
        self.addCleanup(tab.close)
        return tab

    def copy_table(self, tab):
        tab.run("getSelection().selectAllChildren(document.querySelector('.chart table'))")
        return tab.run("getSelection().toString()")

    def test_a_copied_row_is_one_line(self):
        copied = self.copy_table(self.open_with("Bolt C4.1 C4.3 40 cm"))
        self.assertEqual(copied.strip().splitlines()[-1].split(), ["Bolt", "C4.1", "C4.3", "40", "cm"])


if __name__ == "__main__":
    signal.alarm(300)  # If Chromium hangs, this ends the script, and that ends Chromium.
    unittest.main(failfast=True)
