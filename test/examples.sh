#!/bin/sh
# Runs every example in a project that has installed the package. A program in this folder wouldn't
# do, since it may print the package's records and a user's may not.
set -eu
package=$PWD
work=$(mktemp -d)
trap 'rm -rf "$work"' EXIT

stet new "$work/user" tool empty
cd "$work/user"
stet add "$package" local/gspan

# Runs the program on standard input, and looks for a line in what it prints.
expect_line() {
  cat > src/main.stet
  stet run src/main.stet > printed
  grep -x "$1" printed
}

# Prints the README's example with this number.
readme_example() {
  awk -v wanted="$1" '/^```/ { inside = /stet/ && ++seen == wanted; next } inside' "$package/README.md"
}

readme_example 1 | expect_line 'build, test: in graphs \[0, 1\]'
readme_example 2 | expect_line 'A-B-C (cut short), B-C-D (cut short), X-Y-Z'

sed 's|^import gspan|import local/gspan|' "$package/demo/main.stet" | expect_line 'A batch of 4:'

# The example at the top of gspan.stet only lacks its graphs.
expect_line '20 graphs have .*C.*O.*' <<END
import local/gspan { Edge, Graph }

fn main() {
  graphs = List.filled(20, Graph { vertices: ["C", "O"], edges: [Edge { from: 0, to: 1 }] })
$(sed -n 's|^//     |  |p' "$package/gspan.stet")
}
END
