#!/bin/sh
# Tests the built program, $PROGRAM, with real files and processes. It runs in an empty folder.
set -eu

echo '{"name":"Deal","crews":1,"min_rest":720,"duties":[]}' | "$PROGRAM" link > out
echo '{"rows":[]}' | diff - out
