#!/bin/sh
# Cuts off a large network that has 396 bookings, and times the built server and its page.
exec node "$(dirname "$0")/support/wide_outage.mjs"
