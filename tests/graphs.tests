import detour { Graph, Link, max_node_count, max_total_price }

test "a link has to end at nodes of the graph" {
  good = Link { a: 0, b: 1, price: 1 }
  outside = each(-1, 2, Int.max_value())
  bad = each(Link { ..good, a: outside }, Link { ..good, b: outside })
  expect Graph(2, [good, bad]) fails :dangling_link(1)
  expect Graph(2, [bad, good]) fails :dangling_link(0)
}

test "loops, parallel links and an empty graph are accepted" {
  link = Link { a: 0, b: 1, price: 1 }
  expect Graph(2, [link, link, Link { a: 1, b: 1, price: 0 }]).links.size == 3
  expect Graph(0, []).node_count == 0
}

fn parallel_links(prices: [Int]) -> Graph {
  Graph(2, prices.map(price => Link { a: 0, b: 1, price }))
}

test "prices may add up to the limit, and no further" {
  expect parallel_links([max_total_price - 1, -1]) succeeds
  expect parallel_links([max_total_price, -1]) fails :prices_too_large
  expect parallel_links([Int.min_value(), Int.max_value()]) fails :prices_too_large
}

test "a graph with too many nodes is refused before any room is made for them" {
  expect Graph(each(max_node_count + 1, 1 << 56), []) fails :too_many_nodes
}
