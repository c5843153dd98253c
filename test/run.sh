#!/bin/sh
# Tries the built program, $PROGRAM, with no server. It runs in an empty folder.
set -eu
export OUTBOX_DIR=data

trip=$("$PROGRAM" add Trip)
pack=$("$PROGRAM" add Pack --under "$trip")
"$PROGRAM" done "$pack"
"$PROGRAM" list > out
diff - out <<END
[ ] t1 Trip  (queued)
  [x] t2 Pack  (queued)
END
