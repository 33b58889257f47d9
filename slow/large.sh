#!/bin/sh
# Runs 500 fires on 65,536 cells. Set PROGRAM to the full path of an optimized build, since a
# development build has no vector code and takes minutes.
set -eu

hills=$(cd "$(dirname "$0")/../test" && pwd)/hills.sh
folder=$(mktemp -d)
trap 'rm -r "$folder"' EXIT
cd "$folder"
"$hills" 256 500
