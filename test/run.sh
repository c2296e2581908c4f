#!/bin/sh
# Runs the built program, $PROGRAM, in an empty folder.
set -e

printf 'serial,connector,cavity,tool,result\nS1,J1,3,T1,FAIL\nS2,J1\n' > day.csv
"$PROGRAM" day.csv > out
grep -E '^T1 +J1 +3 +1$' out
grep -F "1 row couldn't be read" out
