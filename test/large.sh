#!/bin/sh
# Indexes and searches ten million values at each pace. Each index takes a second or two, and one
# whose time grew with the reach would take days.
set -eu

folder=$(mktemp -d)
trap 'rm -rf "$folder"' EXIT

stet build bench/paces.stet -o "$folder/paces"
timeout 120 "$folder/paces" 10000000 > "$folder/times.txt"
cat "$folder/times.txt"
test "$(grep -c 'indexed in' "$folder/times.txt")" -eq 8
