#!/bin/sh
# Proves the README's example of a claim as a user would: in another project, which doesn't get this
# one's saved proofs.
set -e
package=$PWD
project=$(mktemp -d)
trap 'rm -rf "$project"' EXIT

cd "$project"
stet new . tool empty
stet add "$package" local/hopscotch
sed -n '/^For claims of your own/,/^```$/p' "$package/README.md" | sed '1,/^```stet$/d;$d' > src/main.stet
grep -q '^  claim ' src/main.stet
stet prove
