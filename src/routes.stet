// Shortest routes.
part of detour

pub type RouteError = no_such_node(Int) | negative_price(Int)

RouteError is Shown {
  fn text(self) -> Text {
    match self {
      :no_such_node(node) => "there's no node {node}"
      :negative_price(link) => "link {link} has a negative price, which routes don't allow"
    }
  }
}

// Returns a cheapest route, or none if the two nodes aren't connected.
pub fn Graph.shortest_route(self, from: Int, to: Int) -> Plan? fails RouteError {
  @check_trip(from, to)
  ways = @search(to)
  arrival = try ways.arrivals[from]
  Plan { links: ways.links_back(@links, from), cost: arrival.cost }
}

fn Graph.check_trip(self, from: Int, to: Int) fails RouteError {
  if not 0 <= from < @node_count { fail :no_such_node(from) }
  if not 0 <= to < @node_count { fail :no_such_node(to) }

  // Going back and forth along such a link would make any route cheaper, without end.
  if @links.find_where(link => link.price < 0) is some(number) { fail :negative_price(number) }
}
