#!/bin/sh
# Puts the only use of a key in each odd place. The built program has to find it, or else say on
# standard error that it didn't read everything. It mustn't complain of what it did read.
set -eu

# Takes what should happen, and the commands that put use.js or use.json in its place.
expect() {
  rm -rf project
  mkdir -p project/locales/en project/src/lib project/src/dist/deep project/outside
  cd project
  echo '{"title": "", "brand": ""}' > locales/en/app.json
  echo "t('title')" > src/app.js
  echo "t('brand')" > use.js
  echo '{"title": "$t(brand)"}' > use.json
  eval "$2"

  code=0
  "$PROGRAM" -c locales -f t src --fallback en --exclude dist > out 2> err || code=$?
  case "$code $(grep -c '^keysweep: ' err)" in
    '0 0') outcome=found ;;
    '1 1') outcome=warned ;;
    '2 1') outcome=refused ;;
    *) outcome="exit code $code and '$(cat err)'" ;;
  esac

  [ "$outcome" = "$1" ] || { echo "$2: expected $1, but got $outcome"; failed=1; }
  cd ..
}

failed=0
expect found 'mv use.js src/lib/USE.JS'
expect found 'mv use.js src/lib; ln -s lib src/link'
expect found 'mv use.js src/lib; ln -s .. src/lib/loop'
expect found 'mv use.js src/dist; ln -s dist/use.js src/link.js'
expect refused 'mv use.js src/dist; ln -s dist src/link'
expect refused 'mv use.js src/dist/deep; ln -s ../dist/deep src/lib/link'
expect refused 'mv use.js outside; ln -s ../outside src/link'
expect warned 'mv use.js src/use.svelte'

expect found 'mv use.json locales/de.json'
expect warned 'mv use.json locales/de.JSON'
expect warned 'mv use.json locales/en/more.json5'
expect refused 'mv use.json outside; ln -s ../outside locales/de'
expect refused 'mkdir locales/node_modules; mv use.json locales/node_modules; ln -s node_modules locales/de'
exit $failed
