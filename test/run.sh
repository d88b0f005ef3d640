#!/bin/sh
# Tests the output and exit codes of the built program, $PROGRAM. It runs in an empty folder.
set -eu

# Runs a command, saves what it prints in the files out and err, and checks its exit code.
expect_exit() {
  expected_code=$1
  shift
  code=0
  "$@" > out 2> err || code=$?
  if [ "$code" != "$expected_code" ]; then
    echo "$*: expected exit code $expected_code, but got $code: $(cat err)"
    exit 1
  fi
}

expect_text() {
  grep -qF -- "$2" "$1" || { echo "expected '$2' in $1, but got: $(cat "$1")"; exit 1; }
}

mkdir locales src elsewhere
echo '{"kept": "", "old": ""}' > locales/en.json
echo "t('kept')" > src/app.js
expect_exit 1 "$PROGRAM" -c locales -f t src
expect_text out '1 used, 0 possibly used, 1 unused'

# A lookup behind a link must not be passed over in silence.
echo "t('old')" > elsewhere/more.js
ln -s ../elsewhere src/shared
expect_exit 2 "$PROGRAM" -c locales -f t src
expect_text err "src/shared: can't follow this link"
expect_exit 0 "$PROGRAM" -c locales -f t src elsewhere --exclude shared

# Nor one behind a link that's broken.
rm src/shared
ln -s generated.js src/built.js
expect_exit 2 "$PROGRAM" -c locales -f t src
expect_text err 'src/built.js: no such file'
mv src/built.js src/built
expect_exit 1 "$PROGRAM" -c locales -f t src
expect_text err "files that weren't searched: 1 without an extension"

# Nor one behind a link to a folder that's left out.
rm src/built
mkdir src/node_modules
mv elsewhere src/node_modules/ui
ln -s node_modules/ui src/ui
expect_exit 2 "$PROGRAM" -c locales -f t src
expect_text err "src/ui: can't follow this link"
expect_exit 0 "$PROGRAM" -c locales -f t src src/node_modules/ui --exclude /ui

# A file counts once under all its links, but one that can't be searched doesn't hide the others.
mkdir twice
echo "t('kept'); t('old'); t('gone')" > twice/a.txt
ln twice/a.txt twice/b.js
ln -s a.txt twice/c.js
expect_exit 1 "$PROGRAM" -c locales -f t twice ./twice/c.js
expect_text out 'gone  in every language (twice/b.js:1)'
expect_text out '0 unused. 1 lookup missing.'

# A damaged source mustn't use up the stack.
awk 'BEGIN { printf "t"; for (i = 0; i < 2000000; i++) printf "?." }' > damaged.js
expect_exit 1 "$PROGRAM" -c locales -f t damaged.js

expect_exit 0 "$PROGRAM" --help
expect_text out usage
