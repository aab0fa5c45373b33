#!/usr/bin/env python3
"""Clicks the built page's buttons, and checks the sound that would reach the loudspeakers."""
import os
import sys
import unittest

sys.dont_write_bytecode = True

from driver.browser import open_site
from driver.moves import TO_THE_CHAPEL
from ear.analysis import between, notes_in, peak, stroke_times
from ear.recording import record

# Home is the chapel for each of these seeds, and between them the chords have all twelve notes.
CHORDS = {1: "C4 D4 D5 E5", 21: "G3 D4 A4 G5", 56: "A3 G4 C5 G5", 57: "G3 E4 D5 A5"}
STROKES = ["One stroke", "Two strokes", "Three strokes", "Four strokes", "Five strokes"]


class Listening(unittest.TestCase):
    def assert_heard(self, channels, notes, strokes):
        """The first stroke follows a click at 0.4 s. The notes are taken after the last clang."""
        left, right = channels
        times = [43 + 36 * stroke for stroke in range(strokes)]
        last = times[-1] / 100
        self.assertEqual(stroke_times(left), times)
        self.assertEqual(notes_in(between(left, last + 0.4, last + 0.8)), notes)
        self.assertTrue(0.1 < peak(left) < 1, "it's too faint, or it clips")
        for time in times:
            landing = between(left, time / 100, time / 100 + 0.05)
            self.assertGreater(peak(landing), 0.8 * peak(left), "a stroke lands softly")
        self.assertAlmostEqual(peak(left), peak(right), places=3)

    def test_the_memory_is_the_chord(self):
        for seed, chord in CHORDS.items():
            with self.subTest(chord=chord):
                self.assert_heard(record(site, {"seed": seed}, [(0.4, "Remember it")], 2), chord, 1)

    def test_the_true_bell_sounds_the_chord_however_often_it_is_struck(self):
        for seed, chord in CHORDS.items():
            for count, strokes in enumerate(STROKES, 1):
                with self.subTest(chord=chord, strokes=count):
                    save = {"seed": seed, "moves": TO_THE_CHAPEL}
                    sound = record(site, save, [(0.4, f"{strokes} on the chapel bell")], 3)
                    self.assert_heard(sound, chord, count)

    def test_strikes_in_quick_succession_do_not_cancel_a_note(self):
        # G3 comes back almost exactly out of phase after 0.36 s.
        clicks = [(time, "One stroke on the chapel bell") for time in (0.4, 0.76, 1.12, 1.48)]
        sound = record(site, {"seed": 21, "moves": TO_THE_CHAPEL}, clicks, 3)
        self.assert_heard(sound, CHORDS[21], 4)

    def test_the_first_stroke_of_a_visit_is_as_loud_as_the_next(self):
        left, _ = record(site, {"seed": 1}, [(0.4, "Two strokes on the milk churn")], 2)
        self.assertGreater(peak(between(left, 0.43, 0.48)), 0.8 * peak(between(left, 0.79, 0.84)))

    def test_the_memory_is_fainter_than_the_bell(self):
        save = {"seed": 1, "moves": TO_THE_CHAPEL}
        memory, _ = record(site, save, [(0.4, "Remember it")], 1)
        bell, _ = record(site, save, [(0.4, "One stroke on the chapel bell")], 1)
        self.assertLess(peak(memory), 0.8 * peak(bell))

    def test_the_homecoming_sounds_the_chord(self):
        save = {"seed": 1, "moves": TO_THE_CHAPEL + [{"strike": ["chapel_bell", 1]}]}
        self.assert_heard(record(site, save, [(0.4, "Stay for good")], 2), CHORDS[1], 1)

    def test_a_chord_is_heard_without_the_one_before_it(self):
        clicks = [(0.4, "Listen to the wind in the abbey bell"), (1.2, "Remember it")]
        left, _ = record(site, {"seed": 1}, clicks, 2)
        self.assertEqual(notes_in(between(left, 0.8, 1.2)), "G3 G4 D5 E5")
        self.assertEqual(notes_in(between(left, 1.6, 2.0)), CHORDS[1])

    def test_an_imagined_signal_has_its_pitch_and_strokes(self):
        clicks = [(0.2, "Wren"), (0.4, "Imagine the signal for a flood")]
        self.assert_heard(record(site, {"seed": 1}, clicks, 3), "C4", 4)

    def test_an_alarm_follows_its_strike_from_its_own_side(self):
        left, right = record(site, {"seed": 1}, [(0.4, "Three strokes on the milk churn")], 5)
        self.assert_heard([between(left, 0, 3), between(right, 0, 3)], "E4 E5", 3)

        # Marta beats her gong to the east of the ditch.
        self.assertEqual(len(stroke_times(between(right, 3, 5))), 3)
        self.assertEqual(notes_in(between(right, 4.4, 4.8)), "C4")
        self.assertGreater(peak(between(right, 3, 5)), 1.5 * peak(between(left, 3, 5)))

    def test_muting_cuts_off_the_strokes_to_come_and_can_be_undone(self):
        clicks = [
            (0.4, "Five strokes on the milk churn"),
            (0.6, "Mute"),
            (0.8, "Remember it"),
            (1.0, "Mute"),
            (2.0, "Remember it"),
        ]
        left, _ = record(site, {"seed": 1}, clicks, 3)
        self.assertGreater(peak(between(left, 0.4, 0.6)), 0.1)
        self.assertLess(peak(between(left, 0.75, 2.0)), 0.001)
        self.assertEqual(notes_in(between(left, 2.4, 2.8)), CHORDS[1])


if __name__ == "__main__":
    with open_site(os.environ["SITE"], time_limit=300) as site:
        unittest.main()
