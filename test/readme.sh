#!/bin/sh
# Follows README.md as a new user would. It adds the package to a new program by the name that's
# given there, and runs each example, which has to print what README.md says.
set -e
. test/helpers.sh

readme=$package/README.md
name=$(sed -n 's/.*`stet add PATH\/TO\/THIS\/FOLDER \([^`]*\)`.*/\1/p' "$readme")
count=$(grep -c '^```stet$' "$readme") || true
if [ -z "$name" ] || [ "$count" = 0 ]; then
  echo "couldn't find the add command and an example in README.md"
  exit 1
fi

enter_new_program "$name"

for n in $(seq "$count"); do
  awk -v n="$n" '/^```/ { inside = ($0 == "```stet" && ++seen == n); next } inside' "$readme" > src/main.stet

  # Each piece of code on the example's "That prints" line is a line of its output.
  expected=$(grep '^That prints' "$readme" | sed -n "${n}p" | grep -o '`[^`]*`' | tr -d '`')
  [ -n "$expected" ] || { echo "couldn't find what example $n prints in README.md"; exit 1; }

  printed=$(stet run src/main.stet)
  [ "$printed" = "$expected" ] || { echo "printed '$printed', and not '$expected'"; exit 1; }
done
