#!/bin/sh
# README.md's example has to run as shown, in a project of its own, and print what README.md says.
set -eu
package=$PWD
project=$(mktemp -d)
trap 'rm -rf "$project"' EXIT

# Prints the block of README.md that's fenced as $1.
block() {
  sed -n "/^\`\`\`$1\$/,/^\`\`\`\$/p" "$package/README.md" | sed '1d;$d'
}

cd "$project"
echo 'stet 2' > package.stet
block stet > main.stet
block text > expected.txt
stet add "$package" acme/rtc
stet run main.stet > printed.txt
diff expected.txt printed.txt
