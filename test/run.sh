#!/bin/sh
# Tries the built command on a real file, and checks its output and exit codes.
set -eu

cat > job.json <<'JOB'
{
  "panel": {"phase_count": 2, "columns": [[{"phase": "A"}, {"phase": "B"}]]},
  "new": [{"name": "Dryer", "loads": {"multipole": [2600, 2400]}}]
}
JOB
"$PROGRAM" job.json > out
grep -qF '"gap": 200' out

code=0
sed 's/"B"/"A"/' job.json | "$PROGRAM" - > out 2> err || code=$?
test "$code" = 1
test ! -s out
grep -qF 'fits in no free slot' err

code=0
"$PROGRAM" missing.json 2> err || code=$?
test "$code" = 2

# Standard output is closed, so the allocation is lost.
code=0
"$PROGRAM" job.json >&- 2> err || code=$?
test "$code" = 3
grep -qF 'output was lost' err
