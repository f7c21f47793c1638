#!/bin/sh
# test/busy_feed.py with 3 million edits. After `stet build`, run it from the project's top:
#
#     DATA=$(mktemp -d) PORT=8090 PROGRAM=tmp/main kit/bin/with-database slow/busy_feed.sh
exec test/busy_feed.py 520 3000000
