# Each script here begins by reading this file with `.`. It starts the built server on an empty
# folder, signs in as its admin, and stops the server and deletes the folder when the script ends.
url=127.0.0.1:${PORT:=18080}
folder=$(mktemp -d)
export PORT DATA="$folder/data" ADMIN_NAME=root ADMIN_PASSWORD='a long password'
"${PROGRAM:-tmp/main}" > "$folder/log" 2>&1 &
server=$!
trap 'kill $server; wait $server || true; rm -rf "$folder"' EXIT

# Prints a field of the JSON on standard input.
field() { python3 -c "import json, sys; print(json.load(sys.stdin)['$1'])"; }

token=$(curl -s --retry 5 --retry-connrefused "$url/login" \
  --json '{"name":"root","password":"a long password"}' | field token)

# Takes a path and then curl's options. It fails if the reply is an error.
api() {
  path=$1
  shift
  curl -sS --fail-with-body -H "Authorization: Bearer $token" "$url$path" "$@"
}
