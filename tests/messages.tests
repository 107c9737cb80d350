import detour { GraphError, NotOptimal, Plan, QuoteError, RouteError, TreeError }

test "a graph's refusal says what's wrong, and where" {
  expect "{GraphError.dangling_link(3)}" == "link 3 ends at a node that isn't in the graph"
  expect "{GraphError.too_many_nodes}" == "the graph has more than 4294967295 nodes"
  expect "{GraphError.prices_too_large}"
    == "the prices, without their signs, add up to more than 4611686018427387903"
}

test "a route's refusal says what's wrong, and where" {
  expect "{RouteError.no_such_node(5)}" == "there's no node 5"
  expect "{RouteError.no_such_link(6)}" == "there's no link 6"
  expect "{RouteError.negative_price(1)}" == "link 1 has a negative price, which routes don't allow"
  expect "{RouteError.breaks_at(3)}"
    == "the route's link at index 3 doesn't start where the route has got to"
  expect "{RouteError.ends_at(2)}" == "the route ends at node 2, which isn't its destination"
  expect "{RouteError.revisits(4)}" == "the route passes node 4 twice"
}

test "a tree's refusal says what's wrong, and where" {
  expect "{TreeError.no_such_link(6)}" == "there's no link 6"
  expect "{TreeError.leaves_out(4)}" == "the tree doesn't join node 4 to node 0"
  expect "{TreeError.too_many_links}" == "the tree has a cycle, or lists a link twice"
}

test "the refusal of a plan that isn't the best says what the best costs" {
  refusal = NotOptimal { cheaper: Plan { links: [0], cost: 7 } }
  expect "{refusal}" == "the plan isn't the best, since another costs only 7"
}

test "a quote's refusal says which reason applies" {
  expect "{QuoteError.no_such_link(6)}" == "there's no link 6"
  expect "{QuoteError.named_twice(4)}" == "the quote names link 4 twice"
  expect "{QuoteError.negative_price}" == "the quote is negative, which routes don't allow"
  expect "{QuoteError.prices_too_large}"
    == "with the quote, the prices, without their signs, add up to more than 4611686018427387903"
}
