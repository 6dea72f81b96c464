#!/bin/sh
# Adds the package to a new program that may neither panic nor loop forever, and proves that program.
# If this fails, look for a claim in search/ that calls ordinary code, and give it a spec function.
set -eu

package=$PWD
work=$(mktemp -d)
trap 'rm -rf "$work"' EXIT

stet new "$work/importer" tool empty > /dev/null
cd "$work/importer"
stet add "$package" local/orient

cat > src/main.stet <<'END'
must not panic
must terminate

import local/orient { Edge, Graph, Limit }

// Makes every call, and words every refusal, on a graph that the prover knows nothing about.
fn main() {
  [count, limit, a, b, c, d] = Env.args().filter_map(arg => arg.to_int()) else return
  node_count = Size.of(count) else return
  graph = Graph.new(node_count, [Edge.free(a, b), Edge.fixed(c, d)]) catch stray {
    _ = "{stray}"
    return
  }

  _ = graph.keep_reachable() catch obstacle { _ = "{obstacle}" }
  _ = graph.plan_site()
  _ = graph.spread_load()
  _ = graph.spread_load_while_away([a, limit]) catch no_cover { _ = "{no_cover}" }
  _ = graph.spread_load_within(Limit.of(limit) else return) catch overload { _ = "{overload}" }
}
END

stet prove
