#!/bin/sh
# Tries README.md's examples as a user would: in another project, which doesn't get this one's saved
# proofs. Two have to print what their comments say, and the other's claim has to be proved.
set -e
package=$PWD
project=$(mktemp -d)
trap 'rm -rf "$project"' EXIT

cd "$project"
stet new . tool empty
stet add "$package" local/hopscotch

# Makes the first example under a heading the project's program.
use_example() {
  sed -n "/^#* $1/,/^\`\`\`\$/p" "$package/README.md" | sed '1,/^```stet$/d;$d' > src/main.stet
}

use_example 'Claims of your own'
grep -q '^  claim ' src/main.stet
stet prove

for heading in 'Using it' 'Making room'; do
  use_example "$heading"
  expected=$(sed -n 's|^  Console.print(.*  // ||p' src/main.stet)
  test -n "$expected"
  test "$(stet run src/main.stet)" = "$expected"
done
