// The graph that every question is asked of.
part of detour

// A graph's prices, without their signs, may add up to this much. It's half of the largest Int, so
// that the cost of going somewhere and coming back still fits in one.
pub const max_total_price = (1 << 62) - 1

// The most that std's Set, Map and UnionFind can hold, which is also more than most machines can.
pub const max_node_count = (1 << 32) - 1

// Joins nodes a and b, in both directions.
pub data Link { a: Int, b: Int, price: Int }

// Nodes are numbered from 0, and a link's number is its index in `links`.
pub type Graph {
  pub readonly node_count: Size,
  pub readonly links: List<Link>,
  links_at: List<List<Int>>,  // For each node, the numbers of the links that touch it.
}
  claim @node_count <= max_node_count and total_price(@links) <= max_total_price
  claim every link in @links { 0 <= link.a < @node_count and 0 <= link.b < @node_count }
  claim @links_at.size == @node_count and lists_links(@links_at, @links, @links.size)

// Whether each node's list has just the links that touch it, among the first `count`.
spec fn lists_links(links_at: [List<Int>], links: [Link], count: Int) -> Bool {
  (every node, numbers in links_at {
    every number in numbers { is_end(links, number, node) }
  })
    and every number, link in links {
      number >= count
        or (0 <= link.a < links_at.size
          and 0 <= link.b < links_at.size
          and links_at[link.a].has(number)
          and links_at[link.b].has(number))
    }
}

// A route or a spanning tree, as the numbers of its links and the sum of their prices. A route's
// links are in the order that they're traveled.
pub data Plan { links: List<Int>, cost: Int }

pub type GraphError = dangling_link(Int) | prices_too_large | too_many_nodes

GraphError is Shown {
  fn text(self) -> Text {
    match self {
      :dangling_link(link) => "link {link} ends at a node that isn't in the graph"
      :prices_too_large => "the prices, without their signs, add up to more than {max_total_price}"
      :too_many_nodes => "the graph has more than {max_node_count} nodes"
    }
  }
}

// Several links may join the same two nodes, and a link may join a node to itself.
pub fn Graph.new(node_count: Size, take links: List<Link>) -> Graph fails GraphError {
  // The limits are spelled out as the README gives them, so that a slip in a constant is caught.
  claim succeeds
    == (node_count < 1 << 32
      and total_price(old links) < 1 << 62
      and every link in old links { 0 <= link.a < node_count and 0 <= link.b < node_count })
  claim if succeeds {
    result.node_count == node_count and result.links == old links
  }

  // A refusal's reason is true of the graph.
  claim if fails :too_many_nodes { node_count > max_node_count }
  claim if fails :prices_too_large { total_price(old links) > max_total_price }
  claim if fails :dangling_link(number) {
    (old links).get(number) is some(link)
      and not (0 <= link.a < node_count and 0 <= link.b < node_count)
  }

  if node_count > max_node_count { fail :too_many_nodes }
  if links.sum(link => i128(link.price).abs()) > max_total_price { fail :prices_too_large }

  var links_at = List.filled(node_count, List<Int>())
  for number, link in links {
    invariant links_at.size == node_count and lists_links(links_at, links, number)

    if not (0 <= link.a < node_count and 0 <= link.b < node_count) { fail :dangling_link(number) }
    links_at[link.a].push(number)
    links_at[link.b].push(number)
  }

  Graph { node_count, links, links_at }
}

fn Graph.has_link(self, number: Int) -> Bool { 0 <= number < @links.size }

// Returns a flag for each link of the graph, which is set if the plan has it.
fn Graph.mark_links(self, plan: [Int]) -> List<Bool> {
  proved require every number in plan { 0 <= number < @links.size }
  claim marks_just(@links, result, plan)

  var is_marked = List.filled(@links.size, false)
  for number in plan { is_marked[number] = true }
  is_marked
}

fn Link.touches(self, node: Int) -> Bool { node == @a or node == @b }

fn Link.other_end(self, node: Int) -> Int {
  if node == @a { @b } else { @a }
}
