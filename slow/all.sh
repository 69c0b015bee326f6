#!/bin/sh
# Runs every other script in slow/, and fails if any of them does.
set -eu
cd "$(dirname "$0")/.."

failed=
for script in slow/*.sh; do
  if [ "$script" = slow/all.sh ]; then continue; fi
  echo "$script"
  "$script" || failed="$failed $script"
done

if [ -n "$failed" ]; then echo "failed:$failed"; exit 1; fi
echo "all passed"
