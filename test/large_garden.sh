#!/bin/sh
# Fills the built server with a large garden, and reads it back.
exec node "$(dirname "$0")/support/large_garden.mjs" "$PROGRAM"
