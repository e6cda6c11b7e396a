#!/bin/sh
# Runs test/same_figures.sh on a billion heartbeats. It needs 4 GB of memory, 8 GB of disk and about
# a minute.
#
#     slow/billion.sh tmp/main
set -e
PROGRAM=$(realpath "$1")
script=$(realpath "$(dirname "$0")/../test/same_figures.sh")
folder=$(mktemp -d)
trap 'rm -rf "$folder"' EXIT

cd "$folder"
HEARTBEATS=1000000000 PROGRAM=$PROGRAM sh "$script"
echo "A billion heartbeats gave the same figures in each order and on each number of threads."
