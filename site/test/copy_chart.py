#!/usr/bin/env python3
"""Copies the chart's table in Chromium, and loads it. Stet's page tests can't select text."""
import signal
import sys
import unittest

sys.dont_write_bytecode = True
from listening.browser import Browser, Tab

OBJECTS = "[...document.querySelectorAll('.object')].map(button => button.ariaLabel).sort()"


class Copying(unittest.TestCase):
    @classmethod
    def setUpClass(cls):
        cls.browser = Browser()
        cls.addClassCleanup(cls.browser.close)

    def open_with(self, chart):
        tab = Tab(self.browser, chart)
        self.addCleanup(tab.close)
        return tab

    def copy_table(self, tab):
        tab.run("getSelection().selectAllChildren(document.querySelector('.chart table'))")
        return tab.run("getSelection().toString()")

    def load(self, tab, text):
        tab.click("Load")
        tab.wait_for("document.activeElement.matches('textarea')")
        tab.call("Input.insertText", text=text)
        tab.run("document.activeElement.form.requestSubmit()")
        tab.wait_for("document.querySelectorAll('dialog[open], dialog .alert').length == 2")
        self.assertIsNone(tab.run("document.querySelector('dialog .alert')?.textContent"))
        tab.click("Load it")

    def test_a_copied_row_is_one_line(self):
        copied = self.copy_table(self.open_with("Bolt C4.1 C4.3 40 cm"))
        self.assertEqual(copied.strip().splitlines()[-1].split(), ["Bolt", "C4.1", "C4.3", "40", "cm"])

    def test_a_copied_table_restores_every_object_on_any_screen(self):
        strings = [f"{note}.{i}" for note in ("C3", "C#3", "D3", "D#3", "E3", "F3") for i in (1, 2, 3)]
        full_tray = "\n".join(f"{kind} {strings[i]} {strings[i + i % 2]} {16 + 12 * row + 6 * (i % 2)} cm"
                              for i in range(16) for row, kind in enumerate(["Bolt", "Rubber", "Paper"]))
        source = self.open_with(full_tray)
        for width in 1280, 360:
            source.call("Emulation.setDeviceMetricsOverride", width=width, height=800,
                        deviceScaleFactor=1, mobile=False)
            tab = self.open_with("Title: Untitled")
            self.load(tab, self.copy_table(source))
            tab.wait_for(f"{OBJECTS}.length == 48")
            self.assertEqual(tab.run(OBJECTS), source.run(OBJECTS))

    def test_the_roll_is_copied_with_the_table_even_where_its_lines_wrap(self):
        chord = " ".join(f"{note}{octave}/100/soft" for octave in (3, 4) for note in "CDEFGAB")
        roll = f"Tempo: 90\nLength: 48\nStep 3: C4/85/full G4\nStep 48: {chord}\n"
        for objects in "Bolt    C4.1    C4.3    40 cm\n", "":
            source = self.open_with(objects + roll)
            source.call("Emulation.setDeviceMetricsOverride", width=360, height=800,
                        deviceScaleFactor=1, mobile=False)
            copied = source.run("""
              getSelection().setBaseAndExtent(document.querySelector('.chart table'), 0,
                document.querySelector('.chart .footnote'), 0);
              getSelection().toString()""")
            tab = self.open_with("Title: Untitled")
            self.load(tab, copied)
            tab.wait_for("document.querySelector('.roll-lines') != null")
            self.assertEqual(tab.run("localStorage['piano-chart']").split("Distance\n")[1], f"{objects}\n{roll}")


if __name__ == "__main__":
    signal.alarm(300)  # If Chromium hangs, this ends the script, and that ends Chromium.
    unittest.main(failfast=True)
