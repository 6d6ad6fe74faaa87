#!/bin/sh
# The large city with 300 closures at once, and then cut in two by a flood. It takes a few minutes.
# Set PROGRAM to the built program's full path.
set -eu

tests=$(cd "$(dirname "$0")/../test" && pwd)
folder=$(mktemp -d)
trap 'rm -r "$folder"' EXIT
cd "$folder"
sh "$tests/city.sh" --worst
