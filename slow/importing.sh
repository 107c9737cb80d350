#!/bin/sh
# Adds the package to an empty project, as a user would, and checks that it asks for no trust: it
# comes with no warning, and a program that may neither panic nor hang can make every call.
# Run it in the package's folder, after any change to a claim or a proof. The gate doesn't, since
# with nothing cached it takes over a minute.
set -eu

package=$PWD
project=$(mktemp -d)
trap 'rm -rf "$project"' EXIT
cd "$project"

stet new . tool empty >/dev/null
stet add "$package" local/detour >added.txt 2>&1 || { cat added.txt; exit 1; }

# These lines are about what was copied and granted. Any other is a warning about the code.
if grep -v -e '^Not copied from ' -e ' added to deps/' -e ' has claims, ' \
    -e "doesn't grant .* any permissions" -e '^add: passed' -e '^[0-9]* s: ' added.txt; then
  exit 1
fi

cat >src/main.stet <<'END'
must not panic
must terminate

import local/detour { Graph, Link, NewPrice, Report, Watch }

fn print_report(report: Report, link: Int) {
  if report.finding(link) is some(finding) { Console.print("{finding.prices.has(0)}") }
  if report.without(link) is some(plan) { Console.print("{plan.links}") }
}

fn print_watch(watch: Watch, link: Int) {
  if watch.spare(link) is some(spare) { Console.print("{spare.prices.has(0)}") }
  if watch.challenger(link) is some(plan) { Console.print("{plan.links}") }
  Console.print("{watch.quote(link, link).links}")
  prices = List.filled_by(Env.args().size, price => NewPrice { link: price / 2, price })
  Console.print("{watch.quote_several(prices).links}")
}

fn main() {
  // The prover knows nothing of this number, so it can't rely on one particular graph.
  unknown = Env.args().size
  graph = Graph(unknown, List.filled_by(unknown, a => Link { a, b: a / 2, price: a }))
  if graph.shortest_route(0, unknown / 2) is some(route) {
    print_report(graph.assess_route(0, unknown / 2, route.links), unknown)
    print_watch(graph.watch_route(0, unknown / 2, route.links), unknown / 3)
  }

  if graph.cheapest_tree() is some(tree) {
    print_report(graph.assess_tree(tree.links), unknown)
    print_watch(graph.watch_tree(tree.links), unknown / 3)
  }
}
END

stet prove
