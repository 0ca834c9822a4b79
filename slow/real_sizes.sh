#!/bin/sh
# Runs the scripts for large books at their real sizes, which takes about half an hour. Run it from
# the project's top, after `stet build`.
set -e
top=$PWD
export PROGRAM="$top/tmp/main" PORT="${PORT:-8080}"

run() (
  folder=$(mktemp -d)
  trap 'rm -rf "$folder"' EXIT
  cd "$folder"
  script=$1
  shift
  DATABASE_URL= DATA="$folder/data" "$top/kit/bin/with-database" "$top/test/$script" "$@"
)

run large_month.py 450000 0
run old_books.py 30000 24
run old_books.py 30000 96
