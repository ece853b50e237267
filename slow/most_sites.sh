#!/bin/sh
# Runs test/largest.py with as many sites as the server allows, which takes several minutes.
# Set PROGRAM to the built server, and PORT to a free port.
set -e
SITES=500 exec "$(dirname "$0")/../test/largest.py"
