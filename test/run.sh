#!/bin/sh
# Runs the built program, $PROGRAM, on a real disk, with links, a pipe and odd names.
# It starts in an empty folder.
set -eu

# Runs a command, saves what it prints in the files out and err, and checks its exit code.
expect_exit() {
  expected_code=$1
  shift
  code=0
  "$@" > out 2> err || code=$?
  if [ "$code" != "$expected_code" ]; then
    echo "$*: expected exit code $expected_code, but got $code: $(cat err)"
    exit 1
  fi
}

expect_text() {
  grep -qF -- "$2" "$1" || { echo "expected '$2' in $1, but got: $(cat "$1")"; exit 1; }
}

wait_until_open() {
  for _ in $(seq 300); do
    sleep 0.1
    if ls -l "/proc/$1/fd" | grep -qF "$2"; then break; fi
  done
}

mkdir -p store/new/41 store/new/42 store/new/43 store/old store/moved
echo signed > store/old/0041.pdf
ln store/old/0041.pdf store/new/41/0041.pdf
echo signed > store/old/0042.pdf
ln -s "$PWD/store/old/0042.pdf" store/new/42/0042.pdf
echo signed > store/old/0043.pdf
mkfifo store/new/43/0043.pdf
echo signed > store/moved/0044.pdf
echo signeD > store/old/0044.pdf
ln -s ../moved store/new/44
echo signed > store/old/0045.pdf
ln -s 45 store/new/45
echo signed > "store/$(printf '0046\n\351.pdf')"

tr '|' '\t' > expected <<'END'
misplaced|0046\x0a\xe9.pdf|lost, the lookup finds no copy
reachable|moved/0044.pdf|found by scheme 1
reachable|new/41/0041.pdf|found by scheme 1
unrecognized|new/42/0042.pdf|a symbolic link
unrecognized|new/43/0043.pdf|a pipe, a socket or a device
unrecognized|new/44|a symbolic link
unrecognized|new/45|a symbolic link that leads nowhere
hidden|old/0041.pdf|harmless, same bytes as new/41/0041.pdf
reachable|old/0042.pdf|found by scheme 1
reachable|old/0043.pdf|found by scheme 2
hidden|old/0044.pdf|differs from moved/0044.pdf
reachable|old/0045.pdf|found by scheme 2
12 files
  5 reachable (3 by scheme 1, 2 by scheme 2)
  2 hidden (1 harmless, 1 different, 0 unchecked)
  1 misplaced (1 lost)
  4 unrecognized
INCOMPLETE: 1 place couldn't be examined
END
expect_exit 3 "$PROGRAM" survey --all store 'new/{last:2}' old
diff expected out
expect_text err 'new/45, a link that leads nowhere'
rm store/new/45
expect_exit 1 "$PROGRAM" survey store 'new/{last:2}' old

mkdir elsewhere
ln -s ../../elsewhere store/new/47
echo signed | tee elsewhere/0047.pdf > store/old/0047.pdf
expect_exit 3 "$PROGRAM" survey store/ 'new/{last:2}' old
expect_text out "same bytes as $(pwd -P)/elsewhere/0047.pdf"
expect_text err "didn't survey new/47"

# The walk reaches this link out of the store, but its path is too long to give to the system.
long_path=$(seq -f '%0200.0f' -s / 12)
mkdir -p "deep/$long_path" "deeper/$long_path"
ln -s "$PWD/elsewhere" "deeper/$long_path/link"
mv deeper "deep/$long_path"
expect_exit 3 "$PROGRAM" survey deep .
expect_text out 'INCOMPLETE: 1 place'
(cd "deep/$long_path" && rm "deeper/$long_path/link")
expect_exit 0 "$PROGRAM" survey deep .
rm -r deep

# Two huge, sparse copies keep this survey reading until a form has been moved behind its back.
mkdir -p busy/00 busy/42 busy/99
touch busy/99/0500042.pdf
truncate -s 100G busy/42/0042.pdf busy/0042.pdf
"$PROGRAM" survey busy '{last:2}' . > busy.out 2> busy.err &
survey=$!
wait_until_open "$survey" 0042.pdf
mv busy/99/0500042.pdf busy/00
truncate -s 0 busy/0042.pdf
expect_exit 3 wait "$survey"
expect_text busy.err 'busy/00 changed during the run'
expect_text busy.err 'busy/99 changed during the run'
expect_text busy.out 'INCOMPLETE: 3 places'
rm -r busy

# The same, while the folder above the working one is restored from a backup whose copies are equal.
mkdir -p d/s/41 d/s/42 d/s/old
echo signed | tee d/s/42/0042.pdf > d/s/old/0042.pdf
cp -a d e
echo other > d/s/old/0042.pdf
truncate -s 100G d/s/41/0041.pdf d/s/old/0041.pdf
(cd d/s && exec "$PROGRAM" survey . '{last:2}' old) > busy.out 2> busy.err &
survey=$!
wait_until_open "$survey" 0041.pdf
mv d d.old
mv e d
truncate -s 0 d.old/s/old/0041.pdf
expect_exit 3 wait "$survey"
expect_text busy.out 'differs from 42/0042.pdf'
expect_text busy.err 'd/s changed during the run'
rm -r d d.old

# A refile keeps each file as it is, even one with two names or a path too long for the system.
mkdir -p desk/old "desk/$long_path" "lost/$long_path"
echo signed > desk/old/M0041.pdf
ln desk/old/M0041.pdf desk/old/M0042.pdf
echo lost > "lost/$long_path/$(printf 'M0043\351.pdf')"
mv lost "desk/$long_path"
chown -R 7:8 desk 2> /dev/null || true  # Only root may.
chmod 2770 desk
chmod 640 desk/old/M0041.pdf
touch -d 2001-02-03 desk/old/M0041.pdf
ln -s desk alias
describe() { stat -c '%i %u:%g %a %y' "$1"; }
before=$(describe desk/old/M0041.pdf)
expect_exit 1 "$PROGRAM" refile desk 'new/{last:2}' old --prefix M
expect_text out '3 to move (1 to recover)'
[ ! -e desk/new ]
(umask 077 && expect_exit 0 "$PROGRAM" --prefix M refile --apply alias 'new/{last:2}' old)
expect_text out 'new/43/M0043\xe9.pdf'
[ "$(describe desk/new/42/M0042.pdf)" = "$before" ]
[ "$(stat -c '%u:%g %a' desk desk/new desk/new/* | uniq | wc -l)" = 1 ]
expect_exit 0 "$PROGRAM" survey desk 'new/{last:2}' --prefix M
rm -r desk alias

# Pruning removes the working folder and one whose path is too long for the system, but not one
# that was empty already, or that a link goes through by way of another link outside the store.
mkdir -p desk/old desk/way desk/inbox/empty "desk/$long_path" "lost/$long_path"
touch desk/old/M0041.pdf desk/way/M0042.pdf desk/inbox/M0043.pdf "lost/$long_path/M0044.pdf"
mv lost "desk/$long_path"
ln -s desk alias
ln -s "$PWD/alias/way/../inbox" desk/link
(cd desk/old && "$PROGRAM" refile ../old/.. . --prefix M --apply --prune) > out
expect_text out "$(printf 'kept\tway\ta link leads here')"
expect_text out '  26 folders removed'
[ "$(cd desk && echo */ */*)" = 'inbox/ link/ way/ inbox/empty link/empty' ]
rm -r desk alias

# A refile of the working folder waits for its reader while a backup takes that folder's place.
mkdir -p desk/old backup/x
(cd desk/old && seq -f '%0100.0f.pdf' 1000 | xargs touch)
touch backup/x/0042.pdf
mkfifo pipe
(cd desk && exec "$PROGRAM" refile . new --apply) > pipe 2> busy.err &
refile=$!
{ read -r _; mv desk aside; mv backup desk; cat > /dev/null; } < pipe
expect_exit 1 wait "$refile"
expect_text busy.err "x/0042.pdf isn't at home"
rm -r desk aside

expect_exit 2 "$PROGRAM" survey missing old
expect_text err 'no such file or folder'

for command in survey trial refile; do
  expect_exit 2 sh -c '"$PROGRAM" "$1" store/old . > /dev/full' sh "$command"
  expect_text err 'the disk is full'
done

expect_exit 0 "$PROGRAM" --help
expect_text out usage
