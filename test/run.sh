#!/bin/sh
# Runs the built program, $PROGRAM, on real files. It starts in an empty folder.
set -eu
here=$(dirname "$0")

"$PROGRAM" compare "$here/small.json" --runs 3 > out
diff "$here/small.compare.txt" out

code=0
"$PROGRAM" compare missing.json 2> err || code=$?
test "$code" = 2
grep -q 'no such file or folder' err
