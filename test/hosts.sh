#!/bin/sh
# Builds the library for Python, and runs one file of the tests that call it from there.
set -e

name=${1:-oddest}
folder=dist/test-$name

# A wheel is named after its code, so one from before an edit would still be there.
rm -rf "$folder"
stet build --lib python oddest.stet -o "$folder/python"
python3 -m zipfile -e "$folder"/python/*.whl "$folder/site-packages"
PYTHONPATH="$folder/site-packages" python3 -B -m unittest "hosts/python/test_$name.py"
