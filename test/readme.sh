#!/bin/sh
# Follows README.md's steps as a new user would, and checks that its example prints what it says.
set -e

package=$PWD
folder=$(mktemp -d)
trap 'rm -rf "$folder"' EXIT

block() { sed -n "/^\`\`\`$1\$/,/^\`\`\`\$/p" "$package/README.md" | sed '1d;$d'; }

cd "$folder"
eval "$(block sh | sed 's/DIR/"$package"/')"
block stet > src/main.stet
stet run > "$folder/printed"
block text | diff - "$folder/printed"
