#!/bin/sh
# Builds the library for Python, and runs the named tests from hosts/python. By default that's all
# but the ones in tiny.sh, since together they'd take over a minute.
set -e

[ $# -gt 0 ] || set -- test_oddest test_speed.Streams
folder=dist/$1

# A wheel is named after its code, so one from before an edit would still be there.
rm -rf "$folder"
stet build --lib python oddest.stet -o "$folder/python"
python3 -m zipfile -e "$folder"/python/*.whl "$folder/site-packages"
PYTHONPATH="$folder/site-packages:hosts/python" python3 -B -m unittest "$@"
