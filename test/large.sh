#!/bin/sh
# Passes 256 MiB through the built program, $PROGRAM, and a key of the longest size that Linux allows.
set -eu
export ONCE_DIR="$PWD/keys"

head -c 256M /dev/urandom > in
for _ in 1 2; do
  cat in | "$PROGRAM" run large sh -c 'echo ran >> effects; cat' > out
  cmp in out
done
[ "$(cat effects)" = ran ]

# The very last byte of the input counts.
code=0
(cat in; printf x) | "$PROGRAM" run large sh -c 'echo ran >> effects; cat' 2> err || code=$?
[ "$code" = 121 ]

# An attempt that had no effect prints all of its output too, even with the longest list.
list="$(yes 6, | head -n 65535 | tr -d '\n')7"
code=0
"$PROGRAM" run --no-effect-on "$list" refused sh -c 'cat; exit 7' < in > out 2> err || code=$?
[ "$code" = 7 ]
cmp in out
grep -q 'no effect' err

# A descriptor is found at the very end of 1 MB of arguments that nearly name one.
word=$(yes /dev/fd/2 | head -n 14000 | tr -d '\n')
set -- "$word" "$word" "$word" "$word" "$word" "$word" "$word" "$word"
"$PROGRAM" run -n near true "$@"
code=0
"$PROGRAM" run -n named true "$@" "${word}0" 2> err || code=$?
[ "$code" = 121 ]
grep -q '/dev/fd/20$' err
"$PROGRAM" retire --forget near > out

"$PROGRAM" retire refused > out
"$PROGRAM" retire large > out
[ "$(du -sk keys | cut -f1)" -lt 1000 ]

# The command gets the key in a variable, whose name counts toward the limit of 128 KiB.
key=$(head -c 131062 /dev/zero | tr '\0' k)
for _ in 1 2; do
  [ "$("$PROGRAM" run -n "$key" sh -c 'echo ${#ONCE_KEY}')" = 131062 ]
done

# A saved check gets such a key too, and its line can be as long as any argument.
line="echo happened; echo \${#ONCE_KEY} #$(head -c 131037 /dev/zero | tr '\0' c)"
[ ${#line} = 131071 ]
key="d${key#k}"
code=0
"$PROGRAM" run -n --unknown-on 1 --check "$line" "$key" false 2> err || code=$?
[ "$code" = 122 ]
[ "$("$PROGRAM" check --all)" = "$(printf '%s\thappened' "$key")" ]
[ "$("$PROGRAM" run -n "$key" false 2> err)" = 131062 ]
