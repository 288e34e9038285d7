#!/bin/sh
# A .stet script would run as a development build, which never gives memory back to the system. So
# this makes an optimized one.
set -e
if [ ! -r /proc/self/status ]; then
  echo "there's no /proc/self/status to read the process's size from" > "$SKIP_FILE"
  exit 0
fi

stet build bench/process_size.stet -o tmp/process_size
tmp/process_size
