#!/bin/sh
# Runs the commands in README.md's console blocks, and expects them to print what it shows.
set -eu

project=$(dirname "$0")/..
cp -R "$project/examples" examples
mkdir -p tmp
ln -s "$PROGRAM" tmp/main

sed -n '/^```console$/,/^```$/p' "$project/README.md" | grep -v '^```' > shown
grep '^\$ ' shown > commands
while read -r prompt command; do
  echo "$prompt $command"
  sh -c "$command" 2>&1 || [ $? = 1 ]  # `status` exits with 1 until the deal is complete.
done < commands > printed

diff shown printed
