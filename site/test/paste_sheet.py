#!/usr/bin/env python3
"""Selects the sheet's text in Chromium, and pastes it into Load. Stet's page tests can't select text."""
import sys

sys.dont_write_bytecode = True
from driver.script import PageTest, main

OBJECTS = "[...document.querySelectorAll('.object')].map(button => button.ariaLabel).sort()"


class PastingTheSheet(PageTest):
    def table_text(self, tab):
        tab.run("getSelection().selectAllChildren(document.querySelector('.chart table'))")
        return tab.run("getSelection().toString()")

    def test_a_selected_row_is_one_line(self):
        selected = self.table_text(self.open_with("Bolt C4.1 C4.3 40 cm"))
        self.assertEqual(selected.strip().splitlines()[-1].split(), ["Bolt", "C4.1", "C4.3", "40", "cm"])

    def test_a_pasted_table_restores_every_object_on_any_screen(self):
        strings = [f"{note}.{i}" for note in ("C3", "C#3", "D3", "D#3", "E3", "F3") for i in (1, 2, 3)]
        full_tray = "\n".join(f"{kind} {strings[i]} {strings[i + i % 2]} {16 + 12 * row + 6 * (i % 2)} cm"
                              for i in range(16) for row, kind in enumerate(["Bolt", "Rubber", "Paper"]))
        source = self.open_with(full_tray)
        for width in 1280, 360:
            source.call("Emulation.setDeviceMetricsOverride", width=width, height=800,
                        deviceScaleFactor=1, mobile=False)
            tab = self.open_with("Title: Untitled")
            self.paste_in_load(tab, self.table_text(source))
            tab.wait_for(f"{OBJECTS}.length == 48")
            self.assertEqual(tab.run(OBJECTS), source.run(OBJECTS))

    def test_the_roll_is_pasted_with_the_table_even_where_its_lines_wrap(self):
        chord = " ".join(f"{note}{octave}/100/soft" for octave in (3, 4) for note in "CDEFGAB")
        roll = f"Tempo: 90\nLength: 48\nStep 3: C4/85/full G4\nStep 48: {chord}\n"
        for objects in "Bolt    C4.1    C4.3    40 cm\n", "":
            source = self.open_with(objects + roll)
            source.call("Emulation.setDeviceMetricsOverride", width=360, height=800,
                        deviceScaleFactor=1, mobile=False)
            selected = source.run("""
              getSelection().setBaseAndExtent(document.querySelector('.chart table'), 0,
                document.querySelector('.chart .footnote'), 0);
              getSelection().toString()""")
            tab = self.open_with("Title: Untitled")
            self.paste_in_load(tab, selected)
            tab.wait_for("document.querySelector('.roll-lines') != null")
            self.assertEqual(tab.saved().split("Distance\n")[1], f"{objects}\n{roll}")


if __name__ == "__main__":
    main()
