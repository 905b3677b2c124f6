#!/bin/sh
# Tests the output and exit codes of the built program, $PROGRAM. It runs in an empty folder.
set -eu

# Runs a command, saves what it prints in the files out and err, and checks its exit code.
expect_exit() {
  expected_code=$1
  shift
  code=0
  "$@" > out 2> err || code=$?
  if [ "$code" != "$expected_code" ]; then
    echo "$*: expected exit code $expected_code, but got $code: $(cat err)"
    exit 1
  fi
}

expect_text() {
  grep -qF -- "$2" "$1" || { echo "expected '$2' in $1, but got: $(cat "$1")"; exit 1; }
}

echo '{"paper": "Courier", "date": "1987-03-12", "pages": []}' > issue.json
echo council > words.txt
expect_exit 0 "$PROGRAM" issue.json --words words.txt --out site
expect_text site/report.txt 'Courier, 1987-03-12'

expect_exit 2 "$PROGRAM" issue.json --words words.txt --out site
expect_text err "isn't empty"

# The editor's link isn't followed or replaced, though --out itself may be one.
ln -s site current
expect_exit 0 "$PROGRAM" issue.json --words words.txt --again --out current
mv site/report.txt kept.txt
ln -s ../kept.txt site/report.txt
expect_exit 2 "$PROGRAM" issue.json --words words.txt --again --out site
expect_text err 'out of site first: report.txt'
test -L site/report.txt

# A source is known on the real disk under any name, but hard links to its pictures are another one.
mkdir scans
echo geese > scans/geese.jpg
echo '{"paper": "Courier", "date": "1987-03-12", "pages": [{"page": 1, "width": 630, "height": 900,
  "boxes": [{"id": "p", "x": 20, "y": 100, "width": 290, "height": 99, "picture": "geese.jpg"}]}]}' \
  > geese.json
printf 'issue 1987-03-12\npublish p Geese\n' > publish.txt
expect_exit 0 "$PROGRAM" geese.json --words words.txt --pictures scans --decisions publish.txt --out birds
ln -s birds/pictures shortcut
for source in birds/pictures "$PWD/birds/../birds/pictures/" shortcut; do
  expect_exit 2 "$PROGRAM" geese.json --words words.txt --pictures "$source" --again --out birds
  expect_text err geese.jpg
done

mkdir linked
ln birds/pictures/geese.jpg linked
expect_exit 0 "$PROGRAM" geese.json --words words.txt --pictures linked --again --out birds
test -f linked/geese.jpg
test ! -e birds/pictures/geese.jpg

expect_exit 2 "$PROGRAM" missing --words words.txt --out other
expect_text err 'no such file or folder'

expect_exit 0 "$PROGRAM" --help
expect_text out usage
