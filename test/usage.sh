#!/bin/sh
# --help ends the program from inside the library, so src/main.tests can't call main for it.
set -e
usage=$("$PROGRAM" --help)
echo "$usage" | grep -qxF 'usage: streetmap [options] [FILE]'
