#!/bin/sh
# Adds the package to a new program, as README.md says. Each of README.md's examples has to be
# proved and released there, and to print what its comments say.
set -eu

package=$PWD
folder=$(mktemp -d)
trap 'rm -rf "$folder"' EXIT
cd "$folder"

# The comment above a print has its line, which may be wrapped, after any sentences about it.
awk '
  /^```stet$/ { example = "example" ++count; next }
  /^```$/ { example = "" }
  example == "" { next }
  { print > (example ".stet") }
  /^ *\/\/ .*[^.]$/ { sub(/^ *\/\//, ""); line = line $0 }
  /Console\.print/ { print substr(line, 2) > (example ".txt"); line = "" }
' "$package/README.md"

stet new app tool empty
cd app
stet add "$package" local/hours

for example in ../example*.stet; do
  echo "README.md's ${example#../}"
  cp "$example" src/main.stet
  stet prove
  stet release
  out/main > ../printed.txt
  diff "${example%.stet}.txt" ../printed.txt
done
