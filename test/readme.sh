#!/bin/sh
# Follows README.md as a new user would. Its first example has to print what it shows, and its second
# has to be the function that tests/moving_on.tests tries.
set -e

package=$PWD
work=$(mktemp -d)
trap 'rm -rf "$work"' EXIT

# Prints the lines of one of README.md's fenced blocks, given its language and which of those it is.
block() {
  awk -v fence="\`\`\`$1" -v wanted="$2" '
    /^```/ { is_inside = $0 == fence && ++seen == wanted; next }
    is_inside
  ' "$package/README.md"
}

stet new "$work/user" tool empty > /dev/null
cd "$work/user"
stet add "$package" lab/streamtape > /dev/null
block text 1 | tail -n 1 >> package.stet
block stet 1 > src/main.stet
timeout 120 stet run > "$work/printed"
block text 2 | diff - "$work/printed"

sed -n '/^\/\/ Gives `next`/,/^}/p' "$package/tests/moving_on.tests" > "$work/tested"
[ -s "$work/tested" ]
block stet 2 | diff - "$work/tested"
