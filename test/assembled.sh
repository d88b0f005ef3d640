#!/bin/sh
# Runs the built program on 100,000 keys, with 40,000 different lookups that each have a gap. A run
# takes a second or two, and would take minutes if each lookup were tried on every key.
set -eu

mkdir -p locales/en
awk 'BEGIN {
  for (page = 0; page < 2000; page++) {
    file = "locales/en/part" page ".json"
    printf "{\"page%d\": {\"title\": \"\"", page > file
    for (i = 1; i < 50; i++) printf ", \"label%d\": {\"text\": \"\"}", i > file
    print "}}" > file
    close(file)
  }
}'

# Writes the line for 20 labels of each page, with KEY as the label's name. Passes any further
# arguments on.
expect_quick() {
  line=$1
  shift
  awk -v line="$line" 'BEGIN {
    split(line, around, "KEY")
    for (page = 0; page < 2000; page++) {
      for (i = 21; i <= 40; i++) print around[1] "page" page ".label" i around[2]
    }
  }' > app.js

  code=0
  timeout 30 "$PROGRAM" -c locales -f t app.js "$@" > out || code=$?
  if [ "$code" != 1 ] || ! tail -n 1 out | grep -qF ' 60,000 unused. 0 lookups missing.'; then
    echo "$line: got exit code $code (124 is a timeout) and: $(tail -n 1 out)"
    exit 1
  fi
}

expect_quick 't("KEY.text", values)'
expect_quick 't(`KEY.${part}`)'
expect_quick 't(`${part}KEY.text`)'
expect_quick 't(`${part}KEY.${more}`)'
expect_quick 'useTranslation("app", {keyPrefix}); t("KEY.text", values)'
expect_quick 'key = "KEY.text"; t(key, values)' --trust-strings
