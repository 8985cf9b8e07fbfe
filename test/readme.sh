#!/bin/sh
set -e

# Follows the README's first example in a copy of the library, and checks what it prints.
readme=$PWD/README.md
copy=$(mktemp -d)
trap 'rm -rf "$copy"' EXIT
cp -R carton.stet package.stet src "$copy"
cd "$copy"

# Prints one of the README's code blocks, given its language and its place among those.
block() {
  awk -v fence="\`\`\`$1" -v place="$2" '
    /^```/ { is_inside = $0 == fence && ++count == place; next }
    is_inside' "$readme"
}

export CARGO_NET_OFFLINE=true
sh -ec "$(block sh 1)"
block rust 1 > tmp/sleeve/src/main.rs
sh -ec "$(block sh 2)" > printed.txt
test -s printed.txt
block text 1 | diff - printed.txt
