#!/bin/sh
# Every moon can be finished, and hasn't changed. This takes over half an hour on four cores.
exec playtest/check.sh $(seq 1 50 9999)
