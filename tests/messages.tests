import detour { GraphError, NotOptimal, Plan, RouteError, TreeError }

test "a refusal says what's wrong, and where" {
  expect "{GraphError.dangling_link(3)}" == "link 3 ends at a node that isn't in the graph"
  expect "{GraphError.too_many_nodes}" == "the graph has more than 4294967295 nodes"
  expect "{RouteError.ends_at(2)}" == "the route ends at node 2, which isn't its destination"
  expect "{TreeError.leaves_out(4)}" == "the tree doesn't join node 4 to node 0"

  refusal = NotOptimal { cheaper: Plan { links: [0], cost: 7 } }
  expect "{refusal}" == "the plan isn't the best, since another costs only 7"
}
