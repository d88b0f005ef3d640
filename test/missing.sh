#!/bin/sh
# Runs the built program on 100,000 keys, with 20,000 lookups that reach none of them. A run takes a
# second or two, and would take minutes if each lookup were tried on every key under a prefix.
set -eu

mkdir -p locales/en
awk 'BEGIN {
  printf "{\"page0\": {\"title\": \"\", \"label0\": \"\"}"
  for (page = 1; page < 50000; page++) {
    printf ",\n\"page%d\": {\"title\": \"\", \"label%d\": \"\"}", page, page
  }
  print "}"
}' > locales/en/shop.json

# Writes the line 20,000 times. NUMBER counts from 0, and SHORT is one of 6,400 keys of two letters.
expect_quick() {
  awk -v line="$1" 'BEGIN {
    letters = "abcdefghijklmnopqrstuvwxyzABCDEFGHIJKLMNOPQRSTUVWXYZ0123456789!#$%()+,-/;<=>?@^~"
    split(line, around, /NUMBER|SHORT/)
    for (i = 0; i < 20000; i++) {
      short = substr(letters, i % 80 + 1, 1) substr(letters, int(i / 80) % 80 + 1, 1)
      print around[1] (line ~ /SHORT/ ? short : i) around[2]
    }
  }' > app.js

  code=0
  timeout 30 "$PROGRAM" -c locales -f t app.js > out || code=$?
  if [ "$code" != 1 ] || ! tail -n 1 out | grep -qF " $2 unused. 20,000 lookups missing."; then
    echo "$1: got exit code $code (124 is a timeout) and: $(tail -n 1 out)"
    exit 1
  fi
}

expect_quick 't("labelNUMBER")' 80,000
expect_quick 't("labelNUMBER", values)' 80,000
expect_quick 't("SHORT")' 100,000
expect_quick 't("SHORT", values)' 100,000
expect_quick 't(["goneNUMBER", "title"], values)' 50,000
expect_quick 't(["goneNUMBER", "shop"])' 0

# One lookup that tries 50,000 keys, all in vain.
awk 'BEGIN { printf "t(["; for (i = 0; i < 50000; i++) printf "\"gone%d\", ", i; print "])" }' > app.js
timeout 30 "$PROGRAM" -c locales -f t app.js | tail -n 1 | grep -F ' 100,000 unused. 1 lookup missing.'
