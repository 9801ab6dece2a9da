#!/bin/sh
# Proves the README's example of a claim as a user would: in another project, which doesn't get this
# one's saved proofs. Then runs its example of resizing there, which has to print what it says.
set -e
package=$PWD
project=$(mktemp -d)
trap 'rm -rf "$project"' EXIT

cd "$project"
stet new . tool empty
stet add "$package" local/hopscotch
sed -n '/^For claims of your own/,/^```$/p' "$package/README.md" | sed '1,/^```stet$/d;$d' > src/main.stet
grep -q '^  claim ' src/main.stet
stet prove

sed -n '/^## Making room/,/^```$/p' "$package/README.md" | sed '1,2d;$d' > src/main.stet
grep -q 'make_room' src/main.stet
test "$(stet run src/main.stet)" = "$(sed -n 's|^  Console.print(.*  // ||p' src/main.stet)"
