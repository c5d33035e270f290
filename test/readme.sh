#!/bin/sh
# Runs each example in README.md as a user would, and checks that it prints what's shown below it.
set -eu

package=$PWD
work=$(mktemp -d)
trap 'rm -rf "$work"' EXIT

# An example is a block of Stet, and its output is the indented lines before the next one.
awk -v work="$work" '
  /^```stet/ { count += 1; is_code = 1; next }
  /^```/     { is_code = 0; next }
  is_code    { print > (work "/" count ".example"); next }
  /^    /    { print substr($0, 5) > (work "/" count ".expected") }
' README.md

mkdir -p "$work/user/src"
cd "$work/user"
cp "$package/package.stet" .
cp ../1.example src/main.stet
stet add "$package" me/smallchange

for example in ../*.example; do
  cp "$example" src/main.stet
  stet run > ../printed
  diff "${example%.example}.expected" ../printed
done
