#!/bin/sh
# Releases separate programs that import this package, as its users do. Their release proves the
# guards in its generic code again, with less to go on, so no check in this project shows the same.
set -eu

package=$PWD
work=$(mktemp -d)
trap 'rm -rf "$work"' EXIT

stet new "$work/user" tool >/dev/null
cd "$work/user"
rm -r src/* test/*
stet add "$package" local/overload

# Each example in the README is followed by a block with what it prints.
awk -v work="$work" '
  /^```stet/ { file = work "/example" ++count ".stet"; next }
  /^```/ { file = file ? "" : work "/example" count ".prints"; next }
  file { print > file }
' "$package/README.md"

for example in "$work"/example*.stet; do
  cp "$example" src/main.stet
  stet release
  out/main >"$work/printed"
  diff "${example%.stet}.prints" "$work/printed"
done

sed 's|^import overload |import local/overload |' "$package/test/every_call.stet" >src/main.stet
stet release
out/main
