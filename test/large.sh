#!/bin/sh
# Runs the built program, $PROGRAM, on many files with few descriptors to spare, and on two large
# copies that differ only in their last byte. It starts in an empty folder.
set -eu

mkdir -p store/old
(cd store/old && seq -f '%08.0f.pdf' 0 29999 | xargs touch)
for digit in 0 1 2 3 4 5 6 7 8 9; do
  mkdir "store/$digit"
  (cd "store/$digit" && seq -f '%08.0f.pdf' "$digit" 10 19999 | xargs touch)
done
truncate -s 200M store/0/00000000.pdf store/old/00000000.pdf
printf a >> store/0/00000000.pdf
printf b >> store/old/00000000.pdf
ulimit -n 128

code=0
"$PROGRAM" survey store '{last:1}' old > out || code=$?
[ "$code" = 1 ]
tail -n 5 out > summary
diff - summary <<'END'
50,000 files
  30,000 reachable (20,000 by scheme 1, 10,000 by scheme 2)
  20,000 hidden (19,999 harmless, 1 different, 0 unchecked)
  0 misplaced (0 lost)
  0 unrecognized
END

# A reader that stops early can't make a survey pass for a clean one.
{ "$PROGRAM" survey store '{last:1}' old || echo $? > code; } | head -n 1 > out
[ "$(cat code)" = 141 ]

"$PROGRAM" trial store '{first:4}/{last:1}' > out
diff - out <<'END'
30,000 forms of 30,000 members, among 50,000 files

scheme {first:4}/{last:1}
  30,000 forms in 30 folders
  forms per folder: fewest 1,000, median 1,000, mean 1,000.0, most 1,000
  most forms: 0000/0 (1,000), 0000/1 (1,000), 0000/2 (1,000)
  most subfolders: 0000 (10), 0001 (10), 0002 (10)
END

# A refile stops when its reader does. Its lines are more than a pipe holds.
{ "$PROGRAM" refile store '{last:2}' '{last:1}' old --apply || echo $? > code; } | head -n 1 > out
[ "$(cat code)" = 2 ]

# The next is killed while it waits for its reader, and a third finishes the job.
mkfifo pipe
"$PROGRAM" refile store '{last:2}' '{last:1}' old --apply > pipe &
refile=$!
{ head -n 1000 > out; kill -9 "$refile"; wait "$refile" 2> /dev/null || true; } < pipe
"$PROGRAM" refile store '{last:2}' '{last:1}' old --apply > out
grep -q '^moved' out

"$PROGRAM" survey store '{last:2}' '{last:1}' old | tail -n 5 > summary
diff - summary <<'END'
50,000 files
  30,000 reachable (30,000 by scheme 1, 0 by scheme 2, 0 by scheme 3)
  20,000 hidden (19,999 harmless, 1 different, 0 unchecked)
  0 misplaced (0 lost)
  0 unrecognized
END

# Each form leaves a folder of its own, and ten of those share a parent.
mkdir spread
(
  cd spread
  seq -w 0 4999 | sed 's|\(...\)\(.\)|\1/\2|' | xargs mkdir -p
  seq -w 0 4999 | sed 's|\(...\)\(.\)|\1/\2/&.pdf|' | xargs touch
)
"$PROGRAM" refile spread new --apply --prune > out
[ "$(tail -n 1 out)" = '  5,500 folders removed' ]
[ "$(ls spread)" = new ]
[ "$(ls spread/new | wc -l)" = 5000 ]
