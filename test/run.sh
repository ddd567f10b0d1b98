#!/bin/sh
# Runs real commands through the built program, $PROGRAM, in an empty folder.
set -eu
export ONCE_DIR="$PWD/keys"
exec < /dev/null

fail() { echo "$*"; exit 1; }

# Runs the program, saves what it prints in the files out and err, and checks its exit code.
expect_exit() {
  expected_code=$1
  shift
  code=0
  "$PROGRAM" "$@" > out 2> err || code=$?
  [ "$code" = "$expected_code" ] || fail "$*: expected $expected_code, but got $code: $(cat err)"
}

expect_file() { [ "$(cat "$1")" = "$2" ] || fail "expected '$2' in $1, but got: $(cat "$1")"; }

# Binary input and output come back exactly, on both streams, from a file or a pipe.
head -c 300000 /dev/urandom > in
copy='echo ran >> effects; cat; cat in >&2; exit 7'
expect_exit 7 run bytes sh -c "$copy" < in
cmp in out && cmp in err || fail "the runner's output differs"
cat in | expect_exit 7 run bytes sh -c "$copy"
cmp in out && cmp in err || fail "the replay differs"
echo other | expect_exit 121 run bytes sh -c "$copy"
expect_file effects ran

# The command would get nothing through <(...), so it's refused, and the key stays free.
code=0
bash -c '"$PROGRAM" run -n body cat <(echo body)' > out 2> err || code=$?
[ "$code" = 121 ] && grep -q 'standard input for /dev/fd/63' err || fail "<(...) gave $code: $(cat err)"
echo order | expect_exit 0 run body cat /dev/fd/0
expect_file out order

# The streams keep their order when they share a file.
for _ in 1 2; do
  "$PROGRAM" run order sh -c 'echo a; sleep 0.3; echo b >&2; sleep 0.3; echo c' > both 2>&1
  expect_file both "$(printf 'a\nb\nc')"
done

# A full disk isn't a reader that went away.
code=0
"$PROGRAM" run warns sh -c 'echo low stock >&2' 2> /dev/full || code=$?
[ "$code" = 125 ] || fail "errors were lost to a full disk, but the status is $code"

# Keys and arguments may be any bytes.
odd=$(printf '../\377\n')
for _ in 1 2; do
  expect_exit 0 run "$odd" sh -c 'printf %s%s "$ONCE_KEY" "$1"' sh "$odd"
  expect_file out "$odd$odd"
done
expect_exit 121 run "$odd" sh -c 'printf %s%s "$ONCE_KEY" "$1"' sh "$(printf '../\376')"

# The command keeps its caller's umask, while the records are private.
(umask 022; expect_exit 0 run inherits sh -c umask)
expect_file out 0022
[ -z "$(find keys -perm /077)" ] || fail "others can read the records"

# It keeps a real limit on file sizes too, and the mark of an attempt that it's nested in.
(ulimit -S -f 5000; expect_exit 0 run limited sh -c 'ulimit -f')
expect_file out 5000
expect_exit 0 run outer "$PROGRAM" run inner sh -c 'set -- $ONCE_ATTEMPTS; echo $#'
expect_file out 2

# A script that asks for its own request is refused, since it would be waiting for itself.
echo 'echo began; timeout --foreground 5 "$PROGRAM" run itself sh job' > job
expect_exit 121 run itself sh job
expect_file out began

# A missing program had no effect, so it's tried again. One that was killed may have had one.
expect_exit 127 run missing ./later
printf '#!/bin/sh\necho here\n' > later
expect_exit 126 run missing ./later
chmod +x later
expect_exit 0 run missing ./later
for _ in 1 2; do expect_exit 122 run killed sh -c 'echo ran >> killed; kill -9 $$'; done
expect_file killed ran

# Nor had a script or a binary that couldn't start because it was open for writing.
printf '#!/bin/sh\necho sent\n' > script
mkdir bin && cp /bin/echo bin/echo
for program in script bin/echo; do
  chmod +x $program
  expect_exit 126 run -n $program ./$program sent 3>> $program
  expect_file out ""
  expect_exit 0 run -n $program ./$program sent
  expect_file out sent
done

# A listed 127 is only in doubt if the command itself exited with it.
for _ in 1 2; do expect_exit 127 run --unknown-on 1-255 absent ./absent; done
expect_exit 122 run --unknown-on 1-255 doubtful sh -c 'echo sending; exit 127'
expect_file out sending

# A damaged recording isn't replayed, and isn't a reason to run again.
printf x >> "$(echo keys/"$(printf bytes | sha256sum | cut -c1-64)"/*.output)"
expect_exit 125 run bytes sh -c "$copy" < in
expect_file out ""
expect_exit 125 show --output bytes
expect_file effects ran

# A damaged key is set aside, and stays refused even once its folder is removed.
expect_exit 0 run junk sh -c 'echo ran >> effects'
name=$(printf junk | sha256sum | cut -c1-64)
echo junk > "keys/$name/2.json"
cp -R "keys/$name" before
expect_exit 0 retire --damaged
expect_file out "$name"
diff -r before "keys/$name"
expect_exit 0 list
rm -r "keys/$name"
expect_exit 121 run junk sh -c 'echo ran >> effects'
grep -q "keys/$name" err || fail "the folder isn't named: $(cat err)"

# A saved check runs in the folder that its attempt was started in, whatever that's called. A line
# that's given runs in its caller's.
top=$PWD
booked='if [ -e booked ]; then echo happened; else echo no-effect; fi'
start_in() { (cd "./$1" && expect_exit 122 run -n --unknown-on 28 --check "$booked" "$2" sh -c 'exit 28'); }
number=0
for folder in x "$(printf -- '-$(a) "b\377\n.')"; do
  number=$((number + 1))
  mkdir "./$folder" && touch "./$folder/booked"
  start_in "$folder" "saved-$number"
  expect_exit 0 check "saved-$number"
  expect_file out happened
done
start_in x given
expect_exit 0 check given "$booked"
expect_file out no-effect

# A link that has since been pointed elsewhere doesn't move the check.
ln -s x link && start_in link linked && rm link && mkdir y && ln -s y link
expect_exit 0 check linked
expect_file out happened

# Without its folder, it gives no verdict. So it is if the folder had gone before the command ran.
start_in x f
rm -r x
mkdir gone
code=0
(cd gone && rmdir ../gone && exec "$PROGRAM" run -n --unknown-on 28 --check "$booked" homeless \
  sh -c "echo ran > '$top/homeless'; exit 28") 2> err || code=$?
[ "$code" = 122 ] || fail "in a removed folder, the status is $code: $(cat err)"
expect_file homeless ran
for key in f homeless; do
  expect_exit 122 check "$key"
  expect_file out ""
  expect_exit 0 show "$key"
  grep -q '^state  *unknown' out || fail "$key was settled"
done

# The records go in --dir, $ONCE_DIR, $XDG_STATE_HOME or $HOME, whichever comes first.
expect_exit 0 --dir option run place true
unset ONCE_DIR XDG_STATE_HOME
(export XDG_STATE_HOME="$PWD/state" HOME="$PWD/home"; expect_exit 0 run place true)
(export HOME="$PWD/home"; expect_exit 0 run place true)
for folder in option state/once home/.local/state/once; do
  expect_exit 0 --dir "$folder" show place
done

# A relative $ONCE_DIR would name other records in each working folder, but --dir may be relative.
mkdir a && cd a
export ONCE_DIR=keys
expect_exit 2 run -n r echo sent
grep -q ONCE_DIR err || fail "the variable isn't named: $(cat err)"
[ ! -e keys ] && [ ! -s out ] || fail "something was made or run"
expect_exit 0 --dir keys run -n r echo sent
expect_file out sent
