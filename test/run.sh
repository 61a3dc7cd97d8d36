#!/bin/sh
# Loads a book with the built program, $PROGRAM. It runs in an empty folder.
set -eu

printf 'chapter,number,query\n1,1,1987 or 1978?\n' > queries.csv
echo '{"title": "Tides", "editor": {"name": "Ed", "email": "ed@press.example"},
  "author": {"name": "Ann", "email": "ann@home.example"}}' > chaser.json
"$PROGRAM" load queries.csv
"$PROGRAM" status | grep -F 'Open: 1 of 1 query, in 1 of 1 chapter.'
