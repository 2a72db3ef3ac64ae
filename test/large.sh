#!/bin/sh
# Indexes and searches ten million values at each pace. Each index takes a second or two, and one
# whose time grew with the reach, or with the length of a gap, would take days.
set -eu

folder=$(mktemp -d)
trap 'rm -rf "$folder"' EXIT

stet build bench/paces.stet -o "$folder/paces"
timeout 120 "$folder/paces" 10000000 > "$folder/times.txt"
cat "$folder/times.txt"
test "$(grep -c 'indexed in' "$folder/times.txt")" -eq 8

stet build bench/missing.stet -o "$folder/missing"
timeout 120 "$folder/missing" 10000000 > "$folder/times.txt"
cat "$folder/times.txt"
test "$(grep -c 'indexed in' "$folder/times.txt")" -eq 8
