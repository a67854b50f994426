"""Times the optimized build on readings near the smallest floats."""

import random
import statistics
import time
import unittest

from stet_oddest import Profile


def seconds_to_add(profile, readings):
    start = time.process_time()
    profile.add_all(readings)
    return time.process_time() - start


class Speed(unittest.TestCase):
    def test_a_sensor_that_settles_toward_zero_never_stalls_the_profile(self):
        """README.md's worst case is the usual time, multiplied by up to half of the length."""
        readings = [0.0]
        for i in range(1, 200_000):
            readings.append(0.99 * readings[-1] + (i == 1_000))

        for length, history in [(100, 10_000), (1_000, 50_000)]:
            times = []
            with Profile(length, history) as profile:
                for at in range(0, len(readings), 50):
                    times.append(seconds_to_add(profile, readings[at : at + 50]))
            self.assertLess(max(times), length / 2 * statistics.median(times))

    def test_tiny_readings_cost_about_as_much_as_ordinary_ones(self):
        streams = {
            "noise": lambda i, noise, scale: scale * noise,
            "a clean cycle": lambda i, noise, scale: scale * (i % 7 + 1e-5 * noise),
            "among blips": lambda i, noise, scale: (i % 300 == 0) or scale * noise,
            "in a hum with mean 0": lambda i, noise, scale: [1, 0, -1, 0][i % 4] or scale * noise,
        }

        def seconds(reading, scale):
            rng = random.Random(5)
            readings = [reading(i, rng.gauss(0, 1), scale) for i in range(12_000)]
            with Profile(1_000, 10_000, 1_000) as profile:
                return seconds_to_add(profile, readings)

        for name, reading in streams.items():
            for scale in [1e-100, 1e-290, 1e-305, 1e-308, 1e-315, 1e-322]:
                with self.subTest(name, scale=scale):
                    ratios = [seconds(reading, scale) / seconds(reading, 1e-20) for _ in range(5)]
                    self.assertLess(statistics.median(ratios), 3)
