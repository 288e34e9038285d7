#!/bin/sh
# The limits on time are for an optimized build, and a .stet script would run as a development one.
set -e
stet build bench/small_jobs.stet -o tmp/small_jobs
tmp/small_jobs
