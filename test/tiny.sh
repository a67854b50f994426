#!/bin/sh
# Times tiny readings through the Python build.
exec sh test/hosts.sh test_speed.TinyReadings
