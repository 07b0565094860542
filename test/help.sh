#!/bin/sh
# --help prints the usage, and exits with 0.
set -e
usage=$("$PROGRAM" --help)
echo "$usage" | grep -q '^usage: foam$'
