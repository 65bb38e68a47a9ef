#!/bin/sh
# Checks a video that takes longer to hash than a request's usual 10 s of CPU time, and whose last
# byte is wrong. It needs 40 GiB of disk, and takes two minutes.
#
#     stet build && slow/check.sh
set -eu
size=$((40 << 30))
url=127.0.0.1:${PORT:=18080}
folder=$(mktemp -d)
export PORT DATA="$folder/data" ADMIN_NAME=root ADMIN_PASSWORD='a long password'
"${PROGRAM:-tmp/main}" > "$folder/log" 2>&1 &
server=$!
trap 'kill $server; wait $server || true; rm -rf "$folder"' EXIT

field() { python3 -c "import json, sys; print(json.load(sys.stdin)['$1'])"; }
token=$(curl -s --retry 5 --retry-connrefused "$url/login" \
  --json '{"name":"root","password":"a long password"}' | field token)
post() { path=$1; shift; curl -s -X POST -H "Authorization: Bearer $token" "$url$path" "$@"; }

truncate -s $size "$folder/video"
id=$(post '/files?kind=source&title=Long' -T "$folder/video" | field id)
printf '?' | dd of="$DATA/videos/$id" bs=1 seek=$((size - 1)) conv=notrunc status=none

reply=$(post "/files/$id/check")
echo "$reply"
[ "$(echo "$reply" | field is_damaged)" = True ]
