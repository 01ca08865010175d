"""What the scripts share. Each has one Chromium, and each of its tests opens its own tabs."""
import signal
import unittest

from .browser import Browser, Tab

NOTES = [f"{name}{octave}" for octave in (3, 4)
         for name in "C C# D D# E F F# G G# A A# B".split()] + ["C5"]

# The computer's key for each of those notes.
LETTERS = "zsxdcvgbhnjmq2w3er5t6y7ui"


class PageTest(unittest.TestCase):
    # JavaScript to run in each tab before the page does.
    prelude = ""

    @classmethod
    def setUpClass(cls):
        cls.browser = Browser()
        cls.addClassCleanup(cls.browser.close)

    def open_with(self, chart):
        self.tab = Tab(self.browser, chart, self.prelude)
        self.addCleanup(self.tab.close)
        return self.tab

    def paste_in_load(self, tab, text):
        tab.click("Load")
        tab.wait_for("document.activeElement.matches('textarea')")
        tab.call("Input.insertText", text=text)
        tab.run("document.activeElement.form.requestSubmit()")
        tab.wait_for("document.querySelectorAll('dialog[open], dialog .alert').length == 2")
        self.assertIsNone(tab.run("document.querySelector('dialog .alert')?.textContent"))
        tab.click("Load it")


def main():
    signal.alarm(300)  # If Chromium hangs, this ends the script, and that ends Chromium.
    unittest.main(failfast=True)
