#!/bin/sh
# Fills the built server with a network that's larger than Iceland's, and races requests on it.
exec node "$(dirname "$0")/support/large_network.mjs"
