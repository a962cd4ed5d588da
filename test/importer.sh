#!/bin/sh
# Adds the package to a new program, as README.md says, and releases its first example there.
set -eu

package=$PWD
folder=$(mktemp -d)
trap 'rm -rf "$folder"' EXIT

cd "$folder"
stet new app tool
cd app
stet add "$package" local/hours
rm -r test src/*

awk '/^```$/ { exit } inside { print } /^```stet$/ { inside = 1 }' "$package/README.md" > src/main.stet
stet prove
stet release
