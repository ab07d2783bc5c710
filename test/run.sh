#!/bin/sh
# Tests the output and exit codes of the built program, $PROGRAM. It runs in an empty folder.
set -eu

# Runs a command, saves what it prints in the files out and err, and checks its exit code.
expect_exit() {
  expected_code=$1
  shift
  code=0
  "$@" > out 2> err || code=$?
  if [ "$code" != "$expected_code" ]; then
    echo "$*: expected exit code $expected_code, but got $code: $(cat err)"
    exit 1
  fi
}

expect_text() {
  grep -qF -- "$2" "$1" || { echo "expected '$2' in $1, but got: $(cat "$1")"; exit 1; }
}

# README.md shows this shot, and what rendering it prints.
project=$(dirname "$0")/..
sed -n '/^```json$/,/^```$/p' "$project/README.md" | grep -v '^```' | cmp - "$project/examples/sail.json"
expect_exit 0 "$PROGRAM" "$project/examples/sail.json" -o sail
grep '^matte\.[0-9]*\.png: ' "$project/README.md" | cmp - out

cat > still.json <<END
{"width": 64, "height": 48, "shapes": [{"keys": [
  {"frame": 3, "inner": [[9,9], [50,20], [20,40]], "outer": [[1,2], [60,20], [20,40]]}]}]}
END
expect_exit 0 "$PROGRAM" still.json -o new/masks --first 1 --last 20
expect_text out 'matte.0020.png: 1 instant'
[ "$(ls -A new/masks | wc -l)" -eq 20 ]
for mask in new/masks/*; do cmp new/masks/matte.0001.png "$mask"; done

# Frame 1 is slow and can't be saved. The later frames are ready first, but mustn't be saved.
cat > landing.json <<END
{"width": 960, "height": 540, "shapes": [{"keys": [
  {"frame": 0, "inner": [[0,200], [0,300]], "outer": [[900,0], [900,540]]},
  {"frame": 1, "inner": [[400,200], [400,300]], "outer": [[900,0], [900,540]]}]}]}
END
mkdir -p stopped/matte.0001.png
expect_exit 3 "$PROGRAM" landing.json -o stopped --first 1 --last 20
[ ! -s out ]
[ "$(ls -A stopped)" = matte.0001.png ] || { echo "it went on to save" stopped/*; exit 1; }

# A link in frame 2's place stops the run, whether it leads to a mask, out of the folder or nowhere.
# The second shot's masks differ from the first's, and its frame 2 from its frame 1.
for target in matte.0001.png matte.0003.png ../outside gone.png; do
  rm -rf linked
  expect_exit 0 "$PROGRAM" still.json -o linked --first 1 --last 3
  ln -sf "$target" linked/matte.0002.png
  echo keep > outside
  expect_exit 0 "$PROGRAM" landing.json -o alone --first 1 --last 1 --max-instants 4
  expect_exit 3 "$PROGRAM" landing.json -o linked --first 1 --last 3 --max-instants 4
  [ "$(cat out)" = 'matte.0001.png: 4 instants' ]
  expect_text err linked/matte.0002.png
  [ "$(readlink linked/matte.0002.png)" = "$target" ]
  cmp linked/matte.0001.png alone/matte.0001.png
  cmp linked/matte.0003.png new/masks/matte.0003.png
  [ "$(cat outside)" = keep ]
  [ "$(ls -A linked | wc -l)" -eq 3 ]
done

printf '{\n"width": 64,,' > broken.json
expect_exit 1 "$PROGRAM" broken.json -o unmade
expect_text err 'line 2, column 13'
[ ! -e unmade ]

expect_exit 2 "$PROGRAM" missing -o unmade
expect_text err 'no such file or folder'

expect_exit 3 "$PROGRAM" still.json -o broken.json

expect_exit 0 "$PROGRAM" --help
expect_text out usage
