#!/bin/sh
# Runs test/same_figures.sh and test/recount.stet on a billion heartbeats. It needs 4 GB of memory,
# 16 GB of disk and about 14 minutes.
#
#     slow/billion.sh tmp/main
set -e
PROGRAM=$(realpath "$1")
scripts=$(realpath "$(dirname "$0")/../test")
folder=$(mktemp -d)
trap 'rm -rf "$folder"' EXIT
stet build "$scripts/recount.stet" -o "$folder/recount"

cd "$folder"
export HEARTBEATS=1000000000 PROGRAM
sh "$scripts/same_figures.sh"
echo "A billion heartbeats gave the same figures in each order and on each number of threads."
./recount
echo "They're the figures that a plain count gives."
