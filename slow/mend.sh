#!/bin/sh
# Mends a video so large that freeing its old copy takes more than a request's usual 250 ms of CPU
# time. It needs 24 GiB of disk and about as much memory, and takes three minutes.
#
#     stet build && slow/mend.sh
set -eu
. "$(dirname "$0")/server.sh"
size=$((12 << 30))

# Expects this status, and leaves the reply in a file. The video comes from a pipe, since a file
# would push the old copy out of the page cache, and so make it cheap to free.
upload() {
  status=$({ printf 'the head'; head -c $((size - 8)) /dev/zero; } |
    api '/files?kind=source&title=Long' -X POST -T - -o "$folder/reply" -w '%{http_code}') || true
  [ "$status" = "$1" ] || { echo "$status $(cat "$folder/reply")"; exit 1; }
}

upload 201
id=$(field id < "$folder/reply")
printf '????????' | dd of="$DATA/videos/$id" conv=notrunc status=none
[ "$(api "/files/$id/check" -X POST | field is_damaged)" = True ]

for _ in 1 2; do
  upload 200
  [ "$(field id < "$folder/reply") $(field is_damaged < "$folder/reply")" = "$id False" ]
  [ "$(api "/files/$id" | field is_damaged)" = False ]
  [ "$(api "/files/$id/video" -r 0-7)" = 'the head' ]
done

[ "$(ls "$DATA/videos")" = "$id" ]

# A removal frees as much.
[ "$(api "/files/$id" -X DELETE -w '%{http_code}')" = 204 ]
[ -z "$(ls "$DATA/videos")" ]
echo passed
