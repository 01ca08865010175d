"""What the listen_ scripts share, to measure what reaches the built page's speakers.

Stet's page tests never run the audio thread, so only they see the whole way from a key to the
ear. Times are counted in recorded samples, so a slow machine hears the same thing.
"""
import math

from .browser import HERE
from .script import PageTest

RATE = 48_000

# Of middle C's strings, this leaves only the third to ring on. The soft pedal misses that one.
TWO_STRINGS_DEAD = "Rubber C4.1 C4.2 30 cm"


def between(sound, start, end):
    return sound[round(start * RATE):round(end * RATE)]


def loudness(sound):
    return math.sqrt(sum(sample * sample for sample in sound) / len(sound))


class ListeningTest(PageTest):
    prelude = (HERE / "rig.js").read_text()

    def now(self):
        return self.tab.run("microphone.left.length")

    def onset(self, since=0, ear="left"):
        """Waits for a sound after the sample `since`, and returns the sample where it starts."""
        search = f"microphone.{ear}.findIndex((sample, i) => i >= {since} && Math.abs(sample) > 0.001)"
        self.tab.wait_for(f"{search} >= 0")
        return self.tab.run(search)

    def listen(self, seconds, since=0, ear="left"):
        start = self.onset(since, ear)
        end = start + round(seconds * RATE)
        self.tab.wait_for(f"microphone.{ear}.length >= {end}")
        self.assertEqual(self.tab.run("microphone.rate"), RATE)
        return self.tab.run(f"microphone.{ear}.slice({start}, {end})")

    def wait_for_silence(self):
        self.tab.wait_for("microphone.left.slice(-4800).every(sample => Math.abs(sample) < 1e-6)")

    def expect_a_knock(self, since=0):
        self.assertLess(self.share_that_lasts(since), 0.01)

    def expect_ringing(self, since=0):
        self.assertGreater(self.share_that_lasts(since), 0.05)

    def share_that_lasts(self, since):
        sound = self.listen(1.2, since)
        return loudness(between(sound, 1.1, 1.2)) / loudness(between(sound, 0.0, 0.1))
