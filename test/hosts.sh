#!/bin/sh
# Builds the library for Python, and runs the tests that call it from there.
set -e

# A wheel is named after its code, so one from before an edit would still be there.
rm -rf dist/python dist/site-packages
stet build --lib python oddest.stet -o dist/python
python3 -m zipfile -e dist/python/*.whl dist/site-packages
PYTHONPATH=dist/site-packages python3 -B -m unittest discover -s hosts/python
