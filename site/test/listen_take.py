#!/usr/bin/env python3
"""Listens to a take: its click, and a key that's played ahead of its step."""
import sys

sys.dont_write_bytecode = True
from driver.listening import RATE, ListeningTest, between, loudness
from driver.script import main


class ATake(ListeningTest):
    def test_a_take_clicks_in_time_and_punches_a_key_by_that_time(self):
        # At this tempo a step lasts 0.75 s, and each click's echo is over before the next.
        tab = self.open_with("Rubber C4.1 C4.3 30 cm\nTempo: 40\nLength: 4")
        tab.run("""
          window.blows = 0;
          const key = document.querySelector("[aria-label='Play C4']");
          new MutationObserver(() => blows += key.matches(".down")).observe(key, { attributeFilter: ["class"] });
        """)
        tab.click("Record")
        first = self.onset()
        for beat in range(1, 5):
            due = first + round(1.5 * beat * RATE)
            self.assertAlmostEqual(self.onset(due - RATE // 5), due, delta=128)
        self.assertEqual(tab.run("document.querySelectorAll('.moving').length"), 0)

        # This is ahead of step 2, so that step should first strike it on the second time round.
        step_one = first + 6 * RATE
        tab.wait_for(f"microphone.left.length > {step_one + round(0.42 * RATE)}")
        tab.press("q")
        again = step_one + round(3.75 * RATE)
        tab.wait_for(f"microphone.left.length > {again + RATE // 2}")
        self.assertIn("Length: 4\nStep 2: C4/70/full\n", tab.saved())
        sound = tab.run(f"microphone.left.slice({again - RATE // 10}, {again + RATE // 10})")
        self.assertGreater(loudness(between(sound, 0.1, 0.2)), 20 * loudness(between(sound, 0.0, 0.09)))

        # A busy page may miss the second blow, which was heard above, but there's never a third.
        self.assertLessEqual(tab.run("blows"), 2)


if __name__ == "__main__":
    main()
