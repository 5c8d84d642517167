#!/bin/sh
# A SIGHUP that comes while the files are first being read doesn't end the server. The staff file is
# a pipe, which holds the server at that point for as long as it takes.
set -eu
trap '' PIPE
mkfifo staff.csv output
echo network,site > offices.csv
"$PROGRAM" --listen "127.0.0.1:$PORT" --staff staff.csv --offices offices.csv > output &
server=$!
exec 3< output 4> staff.csv

kill -HUP $server
cat "$(dirname "$0")/../sample/staff.csv" >&4
exec 4>&-
read -r listening <&3 || { echo "SIGHUP ended the server"; exit 1; }

kill $server
wait $server
