#!/bin/sh
# Gives the built program sources that repeat one piece 100,000 times. Each takes under a second, and
# would take minutes, or crash, if the rest of the run were read again for each piece.
set -eu

echo '{"a": ""}' > en.json
failed=0
for piece in '?.' '.call' '.bind?.' '.bind(a, b)' '<1,t' '<a>' '!' ',t' '.t' '(t)' '+"a"' '|t' \
    '.map(t)' ',keyPrefix:a' '.bind(a, "a", "$t(a)")' ',a:{} ' ' a{} ' ' case a:{} '; do
  awk -v piece="$piece" 'BEGIN {
    printf "<template>{{ t(\"a\") }}{{ t"
    for (i = 0; i < 100000; i++) printf "%s", piece
    print "(a) }}</template>"
  }' > app.vue

  code=0
  timeout 20 "$PROGRAM" -c en.json -f t app.vue > out 2>&1 || code=$?
  [ "$code" = 0 ] || { echo "$piece: got exit code $code (124 is a timeout)"; failed=1; }
done

# The same for a chain of methods or lines after a trusted string, and for calls in a string.
for piece in '.concat("a")' '.trim()' '+"a".trim()' '\n(a)' '\nawait "a"' ',"t(\047"' ' t( '; do
  awk -v piece="$piece" 'BEGIN {
    quote = piece == " t( " ? "`" : ""
    printf "t(\"a\", [\"a\"%s", quote
    for (i = 0; i < 100000; i++) printf "%s", piece
    print quote "]); t(key)"
  }' > app.js

  code=0
  timeout 20 "$PROGRAM" -c en.json -f t --trust-strings app.js > out 2>&1 || code=$?
  [ "$code" = 0 ] || { echo "$piece: got exit code $code (124 is a timeout)"; failed=1; }
done
exit $failed
