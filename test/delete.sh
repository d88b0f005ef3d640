#!/bin/sh
# Runs the built program with --delete on a real disk, for links, permissions and pipes.
set -eu

old='{"a": "A", "old": "Old"}'
new='{"a": "A"}'

fail() { echo "$scene: $1"; cat out err; exit 1; }

# Starts again with only l/en.json, which has a key to lose.
begin() {
  scene=$1
  rm -rf l elsewhere
  mkdir l elsewhere
  echo "$old" > l/en.json
  echo "t('a')" > app.js
}

# Takes the exit code and the catalog options.
expect_exit() {
  expected=$1
  shift
  code=0
  timeout 20 "$PROGRAM" -f t --delete app.js "$@" > out 2> err || code=$?
  [ "$code" = "$expected" ] || fail "expected exit code $expected, but got $code"
}

expect_text() {
  text=$1
  shift
  for file in "$@"; do [ "$(cat "$file")" = "$text" ] || fail "$file has $(cat "$file")"; done
}

expect_listed() { [ "$(grep '\.json' out)" = "  $1  1 key" ] || fail "expected just $1"; }

begin 'permissions stay, and a file that loses nothing is not written'
chmod 640 l/en.json
echo "$new" > l/fr.json
touch -d 2020-01-01 l/fr.json
before=$(stat -c '%i %y' l/fr.json)
expect_exit 0 -c l
expect_text "$new" l/en.json
[ "$(stat -c %a l/en.json)" = 640 ] || fail 'the mode changed'
[ "$(stat -c '%i %y' l/fr.json)" = "$before" ] || fail 'l/fr.json was written'
[ "$(ls -A l | xargs)" = 'en.json fr.json' ] || fail 'a file was left behind'

begin 'a link stays a link'
ln -s en.json l/de.json
ln -s de.json l/fr.json
expect_exit 0 -c l -c l/en.json
expect_text "$new" l/de.json l/en.json l/fr.json
[ -L l/de.json ] && [ -L l/fr.json ] || fail 'a link was replaced'
expect_listed l/de.json

begin 'a link to a file that is not read under its own name'
mkdir l/node_modules
mv l/en.json l/node_modules/english
ln -s node_modules/english l/en.json
expect_exit 0 --catalog l/
expect_text "$new" l/node_modules/english
[ -L l/en.json ] || fail 'the link was replaced'

begin 'a link that is named directly'
ln -s ../l/en.json elsewhere/de.json
expect_exit 0 -c elsewhere/de.json
expect_text "$new" l/en.json
[ -L elsewhere/de.json ] || fail 'the link was replaced'

begin 'a linked folder and a file that are named directly'
ln -s ../l elsewhere/l
echo "$old" > elsewhere/de.json
expect_exit 0 -c elsewhere/l -c elsewhere/de.json
expect_text "$new" l/en.json elsewhere/de.json

begin 'hard links'
ln l/en.json l/de.json
ln -s en.json l/fr.json
expect_exit 0 -c l
expect_text "$new" l/de.json l/en.json l/fr.json
expect_listed l/de.json

begin 'a link gives a file another namespace'
mkdir l/de
ln -s ../en.json l/de/app.json
expect_exit 2 -c l --force
expect_text "$old" l/en.json
grep -qF 'l/de/app.json and l/en.json' err || fail 'the names are not given'

# The pipe holds the program up once it has read l/en.json.
begin 'a catalog changes after it is read'
mkfifo elsewhere/de.json
edited='{"a": "Edited", "old": "Old"}'
timeout 20 sh -c "exec 3> elsewhere/de.json; echo '$edited' > l/en.json; echo '$new' >&3" &
expect_exit 3 -c l -c elsewhere/de.json
wait
expect_text "$edited" l/en.json
expect_text '' out
grep -qF 'l/en.json: it has changed' err || fail 'the catalog is not named'

begin 'a pipe cannot be written'
mkfifo elsewhere/de.json
timeout 20 sh -c "echo '$old' > elsewhere/de.json" &
expect_exit 3 -c elsewhere/de.json -c l
wait
expect_text "$new" l/en.json
grep -qF 'elsewhere/de.json: ' err || fail 'the catalog is not named'
