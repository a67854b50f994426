#!/bin/sh
# Times tiny readings through the Python build.
exec sh test/hosts.sh tiny
