#!/bin/sh
# Gives the built program sources that repeat one piece 100,000 times. Each takes under a second, and
# would take minutes, or crash, if the rest of the run were read again for each piece.
set -eu

echo '{"a": ""}' > en.json
failed=0

# Takes the source's name, the text before the pieces, the piece and the text after them. Passes any
# further arguments on.
expect_quick() {
  source=$1 piece=$3
  awk -v before="$2" -v piece="$piece" -v after="$4" 'BEGIN {
    printf "%s", before
    for (i = 0; i < 100000; i++) printf "%s", piece
    print after
  }' > "$source"

  shift 4
  code=0
  timeout 20 "$PROGRAM" -c en.json -f t "$source" "$@" > out 2>&1 || code=$?
  [ "$code" = 0 ] || { echo "$piece: got exit code $code (124 is a timeout)"; failed=1; }
}

# What may follow the name of a lookup function.
for piece in '?.' '.call' '.bind?.' '.bind(a, b)' '<1,t' '<a>' '!' ',t' '.t' '(t)' '+"a"' '|t' \
    '.map(t)' ',keyPrefix:a' '.bind(a, "a", "$t(a)")' ',a:{} ' ' a{} ' ' case a:{} '; do
  expect_quick app.vue '<template>{{ t("a") }}{{ t' "$piece" '(a) }}</template>'
done

# A chain of methods or lines after a trusted string, and calls in strings.
for piece in '.concat("a")' '.trim()' '+"a".trim()' '\n(a)' '\nawait "a"' ',"t(\047"'; do
  expect_quick app.js 't("a", ["a"' "$piece" ']); t(key)' --trust-strings
done
expect_quick app.js 't("a", ["a"`' ' t( ' '`]); t(key)' --trust-strings

exit $failed
