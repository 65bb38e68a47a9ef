#!/bin/sh
# Checks a video that takes longer to hash than a request's usual 10 s of CPU time, and whose last
# byte is wrong. It needs 40 GiB of disk, and takes two minutes.
#
#     stet build && slow/check.sh
set -eu
. "$(dirname "$0")/server.sh"
size=$((40 << 30))

truncate -s $size "$folder/video"
id=$(api '/files?kind=source&title=Long' -X POST -T "$folder/video" | field id)
printf '?' | dd of="$DATA/videos/$id" bs=1 seek=$((size - 1)) conv=notrunc status=none

reply=$(api "/files/$id/check" -X POST)
echo "$reply"
[ "$(echo "$reply" | field is_damaged)" = True ]
