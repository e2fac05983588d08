#!/bin/sh
# Runs the built program, $PROGRAM, in an empty folder.
set -eu

"$PROGRAM" | grep -q 'Eleven Who Know Each Other'
