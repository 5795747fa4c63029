#!/bin/sh
# Runs the documented examples in a project that has installed the package. A program in this folder
# wouldn't do, since it may print the package's records and a user's may not.
set -eu
package=$PWD
work=$(mktemp -d)
trap 'rm -rf "$work"' EXIT

stet new "$work/user" tool empty
cd "$work/user"
stet add "$package" local/gspan

# The example at the top of gspan.stet only lacks its graphs.
cat > src/main.stet <<END
import local/gspan { Edge, Graph }

fn main() {
  graphs = List.filled(20, Graph { vertices: ["C", "O"], edges: [Edge { from: 0, to: 1 }] })
$(sed -n 's|^//     |  |p' "$package/gspan.stet")
}
END
stet run src/main.stet > printed
grep '^20 graphs have .*C.*O' printed
