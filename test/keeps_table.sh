#!/bin/sh
# However the table reaches the program, and whatever --out calls it, the table is left as it was.
set -eu

printf 'Paid?,Action\nyes,Wait\nno,Try again\n' > original
mkdir folder
ln -s cases.csv link.csv
failures=0

for input in \
  '"$PROGRAM" cases.csv' \
  '"$PROGRAM" link.csv' \
  '"$PROGRAM" twin.csv' \
  '"$PROGRAM" - < cases.csv' \
  '"$PROGRAM" /dev/stdin < cases.csv' \
  'cat cases.csv | "$PROGRAM" -' \
  'cat cases.csv | "$PROGRAM" /dev/stdin'
do
  for out in cases.csv "$PWD/cases.csv" folder/../cases.csv link.csv twin.csv; do
    rm -f cases.csv twin.csv
    cp original cases.csv
    ln cases.csv twin.csv
    code=0
    eval "$input --out \"\$out\"" 2> err || code=$?
    if [ "$code" != 2 ] || ! grep -q 'would overwrite' err || ! cmp -s original "$out"; then
      echo "$input --out $out: exit code $code: $(cat err)"
      failures=$((failures + 1))
    fi
  done

  # Any other file is replaced, even one of the same size, and a stream is written to.
  tr y Y < original > chart.svg
  eval "$input --out chart.svg" 2> err
  grep -q '<svg ' chart.svg
  eval "$input --out /dev/stdout" 2> err | cmp - chart.svg
done

[ "$failures" = 0 ] || { echo "$failures runs weren't refused"; exit 1; }
