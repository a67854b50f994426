"""Times the optimized build on the streams that could bring on its worst case."""

import math
import random
import statistics
import time
import unittest

from stet_oddest import Profile


def seconds_to_add(profile, readings):
    start = time.process_time()
    profile.add_all(readings)
    return time.process_time() - start


class Streams(unittest.TestCase):
    def seconds(self, reading, length, history, level=None):
        readings = [reading(i) for i in range(history + 2 * length)]
        with Profile(length, history, length, level) as profile:
            seconds = seconds_to_add(profile, readings)
            self.assertEqual(bool(profile.incidents()), level is not None)
            return seconds

    def test_idle_streams_and_far_shapes_cost_about_as_much_as_noise(self):
        """Comparing every tied stretch directly would take over 30 times as long as noise does."""
        length, history = 10_000, 40_000
        streams = {
            "a blip, then a dip": lambda i: {15_000: 1, 40_000: -1}.get(i, 0),
            "a pulse, then a wider one": lambda i: int(15_000 <= i < 18_000 or 40_000 <= i < 46_000),
            "a hum, an idle spell, then a blip": lambda i: i % 2 if i < 25_000 else int(i == 45_000),
        }
        rng = random.Random(2)
        usual = self.seconds(lambda i: rng.gauss(0, 1), length, history)
        for name, reading in streams.items():
            with self.subTest(name):
                self.assertLess(self.seconds(reading, length, history), 8 * usual)

    def test_incidents_do_not_bring_on_the_worst_case(self):
        """That takes over 100 times as long as noise does."""
        length, history = 2_000, 40_000
        rng = random.Random(3)
        streams = {
            "many blips in a hum": lambda i: i % 2 + 3 * (i % 7_000 == 6_999),
            "many blips while idle": lambda i: int(i % 7_000 == 6_999),
            "a new cycle": lambda i: i % (2 if i < 20_000 else 3),
            "a very slight change": lambda i: i % 2 + (i >= 20_000) * 1e-5 * (i % 3),
            "a stop": lambda i: i % 2 if i < 20_000 else 0,
            "a start": lambda i: 0 if i < 20_000 else rng.gauss(0, 1),
        }
        usual = self.seconds(lambda i: rng.gauss(0, 1), length, history)
        for name, reading in streams.items():
            with self.subTest(name):
                self.assertLess(self.seconds(reading, length, history, level=1e-6), 20 * usual)

    def test_a_clean_hum_costs_about_as_much_as_a_noisy_one(self):
        rng = random.Random(4)

        def hum(noise, convert=round):
            return lambda i: convert(30_000 * math.sin(math.tau * i / 20) + rng.gauss(0, noise))

        usual = self.seconds(hum(300), 2_000, 30_000)
        for noise, convert in [(3, round), (1, round), (0.01, float), (1e-4, float)]:
            with self.subTest(noise):
                self.assertLess(self.seconds(hum(noise, convert), 2_000, 30_000), 3 * usual)


class TinyReadings(unittest.TestCase):
    def test_a_sensor_that_settles_toward_zero_never_stalls_the_profile(self):
        """README.md's worst case is the usual time, multiplied by up to half of the length."""
        readings = [0.0]
        for i in range(1, 200_000):
            readings.append(0.99 * readings[-1] + (i == 1_000))

        for length, history in [(100, 10_000), (1_000, 50_000)]:
            times = []
            with Profile(length, history) as profile:
                for at in range(0, len(readings), 50):
                    times.append(seconds_to_add(profile, readings[at : at + 50]))
            self.assertLess(max(times), length / 2 * statistics.median(times))

    def test_tiny_readings_cost_about_as_much_as_ordinary_ones(self):
        streams = {
            "noise": lambda i, noise, scale: scale * noise,
            "a clean cycle": lambda i, noise, scale: scale * (i % 7 + 1e-5 * noise),
            "among blips": lambda i, noise, scale: (i % 300 == 0) or scale * noise,
            "in a hum with mean 0": lambda i, noise, scale: [1, 0, -1, 0][i % 4] or scale * noise,
        }

        def seconds(reading, scale):
            rng = random.Random(5)
            readings = [reading(i, rng.gauss(0, 1), scale) for i in range(12_000)]
            with Profile(1_000, 10_000, 1_000) as profile:
                return seconds_to_add(profile, readings)

        for name, reading in streams.items():
            for scale in [1e-100, 1e-290, 1e-305, 1e-308, 1e-315, 1e-322]:
                with self.subTest(name, scale=scale):
                    ratios = [seconds(reading, scale) / seconds(reading, 1e-20) for _ in range(5)]
                    self.assertLess(statistics.median(ratios), 3)
