#!/bin/sh
# A complaint looks identical however it's reached. The hotel's is at first too early, and then meets
# both trips, a fault and a silence. An argument sets a step other than five minutes.
exec "$(dirname "$0")/moments_look_the_same.mjs" "${1:-5}" "&complaint=ferry_hotel&since=01:00"
