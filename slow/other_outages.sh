#!/bin/sh
# Repeats test/wide_outage.sh on drawn networks. Run `stet build` first, and give any seed from 1 up.
cd "$(dirname "$0")/.." || exit
export PROGRAM="${PROGRAM:-tmp/main}"
for shape in one-way two-way mixed; do
  node test/support/other_outages.mjs "$shape" "${1:-1}" || exit
done
