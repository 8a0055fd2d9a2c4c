#!/bin/sh
# The first 50 moons and the last 49 can be finished, and haven't changed.
exec playtest/check.sh 1 9951
