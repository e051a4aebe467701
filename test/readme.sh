#!/bin/sh
# Follows README.md as a new user would. It adds the package to a new program by the name that's
# given there, and runs the example, which has to print what README.md says.
set -e

package=$PWD
folder=$(mktemp -d)
trap 'rm -r "$folder"' EXIT

name=$(sed -n 's/.*`stet add PATH\/TO\/THIS\/FOLDER \([^`]*\)`.*/\1/p' README.md)
example=$(sed -n '/^```stet$/,/^```$/p' README.md | sed '/^```/d')
expected=$(sed -n 's/^That prints `\([^`]*\)`.*/\1/p' README.md)
if [ -z "$name" ] || [ -z "$example" ] || [ -z "$expected" ]; then
  echo "couldn't find the add command, the example and what it prints in README.md"
  exit 1
fi

cd "$folder"
stet new . tool empty
stet add "$package" "$name"
printf '%s\n' "$example" > src/main.stet
printed=$(stet run src/main.stet)
[ "$printed" = "$expected" ] || { echo "printed '$printed', and not '$expected'"; exit 1; }
