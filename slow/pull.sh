#!/bin/sh
# Pulls a clip that's too large for a tar header's usual digits, and a small one after it, and
# unpacks them with tar and with Python. It needs 9 GiB of disk, and takes about a minute.
#
#     stet build && slow/pull.sh
set -eu
. "$(dirname "$0")/server.sh"
size=$(((8 << 30) + 5))

put_frames() {
  python3 -c "import json; print(json.dumps({'frames':
    [{'fingerprint': '%016x' % (i + 1), 'offset': i} for i in range($2)]}))" |
    api "/files/$1/frames" -X PUT --json @- > /dev/null
}

printf first > "$folder/video"
truncate -s $((size - 4)) "$folder/video"
printf last >> "$folder/video"
put_frames "$(api '/files?kind=source&title=Long' -X POST -T "$folder/video" | field id)" 25
program=$(api '/files?kind=program&title=News' --data-binary abcdefghijklmnopqrstuvwxyz | field id)
put_frames "$program" 26

pull() { api "/files/$program/pull/video?start=0&end=26"; }
[ "$(pull | tar -xOf - 0001 0002 | cksum)" = "$({ cat "$folder/video"; printf z; } | cksum)" ]
[ "$(pull | python3 -c "import sys, tarfile
print(*[file.size for file in tarfile.open(fileobj=sys.stdin.buffer, mode='r|')][1:])")" = "$size 1" ]
echo passed
