"""Checks the optimized build from Python, against distances worked out in exact arithmetic."""

import math
import random
import unittest
from decimal import Decimal, localcontext
from fractions import Fraction

from stet_oddest import BadSetting, Match, NoSuchIncident, NotFinite, Profile


def centered(stretch):
    """The readings less their mean, times a constant that makes them whole numbers."""
    exact = [Fraction(reading) for reading in stretch]
    unit = max(reading.denominator for reading in exact)
    whole = [int(reading * unit) for reading in exact]
    total = sum(whole)
    return [len(whole) * reading - total for reading in whole]


def dot(a, b):
    return sum(x * y for x, y in zip(a, b))


def distance(a, b):
    if not any(a) or not any(b):
        return math.sqrt(len(a)) if any(a) or any(b) else 0.0
    with localcontext() as context:
        context.prec = 60
        correlation = Decimal(dot(a, b)) / Decimal(dot(a, a) * dot(b, b)).sqrt()
        return float(abs(2 * len(a) * (1 - correlation)).sqrt())


STREAMS = {
    "noise": lambda rng, i: rng.gauss(0, 1),
    "high level": lambda rng, i: 1e14 + rng.gauss(0, 1),
    "spikes": lambda rng, i: 1e15 if rng.random() < 0.02 else rng.gauss(0, 1),
    "huge and tiny": lambda rng, i: rng.uniform(-1, 1) * [1.7e308, 1e-320, 1][i // 50 % 3],
    "idle spells": lambda rng, i: 0.1 if i // 70 % 2 else rng.gauss(0, 1),
    "almost exact cycle": lambda rng, i: i * i % 13 + rng.gauss(0, 1e-7),
    "jittery ramp": lambda rng, i: i + rng.gauss(0, 1e-6),
}


class Scores(unittest.TestCase):
    def check(self, readings, length, history, samples):
        """Compares some of the matches with an exact search of the history."""
        with Profile(length, history, length) as profile:
            matches = profile.add_all(readings)
        self.assertEqual([m.start for m in matches], list(range(length, len(readings) - length + 1)))

        def shape(start):
            return centered(readings[start : start + length])

        root = math.sqrt(length)
        for found in random.Random(0).sample(matches, samples):
            newest = shape(found.start)
            starts = range(max(0, found.start + length - history), found.start - length + 1)
            if any(newest):
                starts = [s for s in starts if len(set(readings[s : s + length])) > 1] or starts
            distances = {start: distance(newest, shape(start)) for start in starts}
            self.assertAlmostEqual(found.score, distances[found.precedent], delta=1e-14 * root)
            self.assertLessEqual(found.score, min(distances.values()) + (1e-9 + 1e-14) * root)

    def test_hard_streams(self):
        for name, reading in STREAMS.items():
            with self.subTest(name):
                rng = random.Random(name)
                self.check([reading(rng, i) for i in range(200_000)], 12, 320, samples=20)

    def test_a_long_history(self):
        rng = random.Random(1)
        readings = [math.sin(i / 20) + rng.gauss(0, 0.1) for i in range(100_000)]
        self.check(readings, 100, 10_000, samples=2)

    def test_long_stretches(self):
        for name, reading in STREAMS.items():
            with self.subTest(name):
                rng = random.Random(name)
                self.check([reading(rng, i) for i in range(60_000)], 10_000, 20_030, samples=1)


class Incidents(unittest.TestCase):
    READINGS = [9 if i in (21, 41) else i % 5 for i in range(60)]

    def test_a_fault_is_reported_every_time(self):
        with Profile(4, 100, 8, alarm_level=1) as profile:
            alerts = [m for m in profile.add_all(self.READINGS) if m.is_alert]
            self.assertEqual([(m.start, m.precedent) for m in alerts], [(18, 11), (38, 31)])
            self.assertEqual(
                [(i.start, i.end, i.peak, i.is_open, i.is_accepted) for i in profile.incidents()],
                [(18, 23, alerts[0], False, False), (38, 43, alerts[1], False, False)],
            )

    def test_an_accepted_fault_is_normal(self):
        with Profile(4, 100, 8, 1) as profile:
            profile.add_all(self.READINGS[:30])
            with self.assertRaises(NoSuchIncident):
                profile.accept(19)
            profile.accept(18)
            repeat = Match(start=38, precedent=18, score=0.0, is_flat=False)
            self.assertIn(repeat, profile.add_all(self.READINGS[30:]))
            self.assertEqual([(i.start, i.is_accepted) for i in profile.incidents()], [(18, True)])

    def test_a_level_can_be_set_on_a_running_profile(self):
        with Profile(4, 100, 8) as profile, Profile(4, 100, 8, 1) as fixed:
            matches = profile.add_all(self.READINGS[:20])
            profile.set_alarm_level(1)
            for bad in (-0.1, 4, math.nan, math.inf):
                with self.assertRaisesRegex(BadSetting, "alarm_level"):
                    profile.set_alarm_level(bad)
            matches += profile.add_all(self.READINGS[20:])
            self.assertEqual(matches, fixed.add_all(self.READINGS))
            self.assertEqual([(i.start, i.end) for i in profile.incidents()], [(18, 23), (38, 43)])

    def test_the_first_alarm_after_a_change_of_level_is_an_alert(self):
        readings = [{21: 1.5, 23: 9, 43: 9}.get(i, i % 5) for i in range(60)]
        with Profile(4, 100, 8, 0.1) as profile:
            matches = profile.add_all(readings[:23])
            profile.set_alarm_level(1)
            matches += profile.add_all(readings[23:])
        alerts = [(m.start, m.incident) for m in matches if m.is_alert]
        self.assertEqual(alerts, [(18, 18), (21, 18), (41, 41)])


class Failures(unittest.TestCase):
    def test_a_bad_setting(self):
        with self.assertRaisesRegex(BadSetting, "twice the length"):
            Profile(10, 19)
        with self.assertRaisesRegex(BadSetting, "alarm_level"):
            Profile(4, 100, alarm_level=math.nan)

    def test_a_bad_reading_leaves_the_profile_usable(self):
        with Profile(2, 4) as profile:
            with self.assertRaises(NotFinite):
                profile.add(math.nan)
            self.assertEqual([m.start for m in profile.add_all([1, 2, 3, 4])], [2])
