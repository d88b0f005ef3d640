#!/bin/sh
# Runs the built program on 100,000 keys in 10 languages and 2,000 source files, with 2,000 assembled
# lookups and a chain of includes that's 10,000 long. Then it deletes the unused keys, both
# with 2,000 patterns for --only and with none.
set -eu

mkdir locales src
for language in en de fr es it ja ko pl pt pt-BR; do
  awk 'BEGIN {
    print "{"
    for (page = 0; page < 2000; page++) {
      printf "\"page%d\": {", page
      for (i = 0; i < 30; i++) printf "\"label%d\": \"Some text to show\",\n", i
      for (i = 0; i < 10; i++) printf "\"state%d\": \"Some text to show\",\n", i
      for (i = 0; i < 4; i++) printf "\"old%d\": \"$t(page%d.old%d)\",\n", i, page, i + 1
      printf "\"old4\": \"$t(page%d.old0)\"},\n", page
    }
    for (i = 1; i < 10000; i++) printf "\"link%d\": \"$t(link%d)\",\n", i, i + 1
    print "\"link10000\": \"$t(nothing)\"}"
  }' > "locales/$language.json"
done

awk 'BEGIN {
  for (page = 0; page < 2000; page++) {
    file = "src/page" page ".jsx"
    for (i = 0; i < 30; i++) printf "show(<p>{t(\"page%d.label%d\")}</p>)\n", page, i > file
    printf "show(t(`page%d.state${n}`), t(\"link1\"))  // t(\"page%d.old0\")\n", page, page > file
    close(file)
  }
}'

# Checks the exit code and the last line of the report, and passes any further arguments on.
expect_last_line() {
  expected=$1
  shift
  code=0
  timeout 120 "$PROGRAM" -c locales -f t src "$@" > out || code=$?
  if [ "$code" != 1 ] || [ "$(tail -n 1 out)" != "$expected" ]; then
    echo "expected '$expected', but got exit code $code (124 is a timeout) and: $(tail -n 1 out)"
    exit 1
  fi
}

# Takes how many keys there are, how many are possibly used, and how many are unused.
summary() {
  echo "$1 keys in 10 languages: 70,000 used, $2 possibly used, $3 unused. 1 lookup missing."
}

expect_last_line "$(summary 100,000 20,000 10,000)"

echo 't(key)' > src/opaque.js
expect_last_line "$(summary 100,000 30,000 0)"
expect_last_line "$(summary 100,000 20,000 10,000)" --trust-strings

# One string in each of half the pages spares that page's cycle of five keys. The file's prefix isn't
# written out, so each of its 100,000 other strings could be the end of a key.
rm src/opaque.js
awk 'BEGIN {
  print "useTranslation(\"app\", {keyPrefix})"
  for (page = 0; page < 1000; page++) printf "tc(\"page%d.old2\")\n", page
  for (i = 0; i < 100000; i++) printf "log(\"%d\", \"\")\n", i
}' > src/alias.js

# In the last 400 pages only one key of the cycle matches, and the others need it.
cp -R locales originals
set -f
only=$(awk 'BEGIN {
  for (page = 0; page < 2000; page++) print "--only page" page (page < 1600 ? ".*" : ".old3")
}')
expect_last_line 'Deleted 3,000 keys from 10 files, spared 5,000, and left 2,000.' --delete $only
expect_last_line "$(summary 97,000 20,000 7,000)"

rm -r locales
mv originals locales
expect_last_line 'Deleted 5,000 keys from 10 files, and spared 5,000.' --delete
expect_last_line "$(summary 95,000 20,000 5,000)"
