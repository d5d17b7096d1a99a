#!/bin/sh
set -eu
# However the input file reaches $PROGRAM, and whatever name -o gives it, the output doesn't replace
# it. Any other file is replaced, even a copy of the input.

mkdir folder
printf 'GAC\n1 3\n' > original
"$PROGRAM" original > picture
failures=0

# Makes the files afresh, and draws `input` to $2, in the way that $1 says.
draw() {
  rm -f input link hard_link copy new
  cp original input
  cp original copy
  ln -s input link
  ln input hard_link
  code=0
  eval "\"\$PROGRAM\" $1 -o $2" 2> err || code=$?
}

failed() {
  echo "$1 -o $2: $3 (exit code $code)"
  failures=$((failures + 1))
}

for way in 'input' 'link' 'hard_link' '/dev/stdin < input' '< input' '< link' '< hard_link'; do
  for out in input ./input folder/../input link hard_link; do
    draw "$way" "$out"
    cmp -s original input && cmp -s original "$out" && [ "$code" = 2 ] &&
      [ "$(cat err)" = 'rnadraw: the output would replace the input' ] ||
      failed "$way" "$out" "wasn't refused"
  done

  for out in copy new; do
    draw "$way" "$out"
    cmp -s original input && cmp -s picture "$out" && [ "$code" = 0 ] ||
      failed "$way" "$out" "wasn't saved"
  done
done

[ "$failures" = 0 ]
