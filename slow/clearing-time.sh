#!/bin/sh
# Times clearing at more sizes. Run it from the package's top.
exec test/clearing-time.sh 819 1092
