#!/bin/sh
# Runs test/speed.sh with all 20 seeds of the demo's study. Start it from the project's top.
exec test/speed.sh 20
