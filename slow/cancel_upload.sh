#!/bin/sh
# Runs test/cancel_upload.py with a press after 34 seconds, by when the page has unlocked a waiting form, and then
# watches for two minutes. That takes about six in all.
set -e
cd "$(dirname "$0")/.."
stet build
top=$PWD
folder=$(mktemp -d)
trap 'rm -rf "$folder"' EXIT
cd "$folder"
PROGRAM="$top/tmp/main" PORT="${PORT:-8097}" "$top/test/cancel_upload.py" 34 120
