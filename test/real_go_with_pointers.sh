#!/bin/sh
# Has Go judge --pointers on the other scripts' random programs, with pointers as half of their fields.
set -eu

export WITH_POINTERS=1
for trial in "real_go 400" "real_go_packages 150" "real_go_out_of_sight 400" "real_go_holders 400" \
  "real_go_exported 150" "real_go_checks 400"; do
  set -- $trial
  mkdir -p "$1" .cache
  ln -s ../.cache "$1/.cache"
  (cd "$1" && python3 "$(dirname "$0")/$1.py" 1 "$2")
done
