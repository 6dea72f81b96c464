#!/bin/sh
# Adds the package to a new program that may neither panic nor loop forever, and proves that program.
set -eu

package=$PWD
work=$(mktemp -d)
trap 'rm -rf "$work"' EXIT

stet new "$work/importer" tool empty > /dev/null
cd "$work/importer"
stet add "$package" local/orient

cat > src/main.stet <<'END'
must not panic
must terminate

import local/orient { Edge, Graph }

fn main() {
  graph = Graph.new(2, [Edge.free(0, 1)]) catch _ { return }
  _ = graph.keep_reachable() catch _ {}
}
END

stet prove
