// A program that uses the package. It asks which roads a valley would miss most, first on the way
// from the harbor to the mine, and then among those that are cheapest to keep clear of snow. It
// also asks which of the other roads would be worth taking at a lower price, and what to do when
// several prices change at once.
import detour { Graph, Link, NewPrice, NotOptimal, Report, Watch }

const towns: List<Text> = ["Harbor", "Mill", "Ford", "Abbey", "Pass", "Mine"]

const roads: List<Link> = [
  Link { a: 0, b: 1, price: 4 },
  Link { a: 1, b: 2, price: 3 },
  Link { a: 2, b: 4, price: 5 },
  Link { a: 4, b: 5, price: 6 },
  Link { a: 0, b: 3, price: 9 },
  Link { a: 3, b: 2, price: 2 },
  Link { a: 3, b: 4, price: 8 },
]

fn road_name(road: Int) -> Text { "{towns[roads[road].a]}-{towns[roads[road].b]}" }

fn road_names(plan: [Int]) -> Text { plan.map(road_name).join(", ") }

fn print_report(title: Str, report: Report) {
  Console.print("{title} costs {report.plan.cost}.")
  for finding in report.ranked {
    road = "  {road_name(finding.link)} ({roads[finding.link].price})"
    match finding.fallback {
      :indispensable => Console.print("{road} is indispensable")
      :replaced(by) => {
        highest = finding.prices.highest else panic("only an indispensable link has no limit")
        Console.print(
          "{road} is worth up to {highest}. {road_name(by.bridge)} bridges it for {by.extra_cost} more"
        )
      }
    }
  }
}

fn print_watch_list(title: Str, watch: Watch) {
  Console.print("{title}'s spare roads:")
  for spare in watch.spares {
    road = "  {road_name(spare.link)} ({roads[spare.link].price})"
    match spare.standing {
      :harmless => Console.print("{road} is harmless")
      :rival(rival) => {
        ousted = if rival.displaces is some(used) { ", in place of {road_name(used)}" } else { "" }
        Console.print("{road} wins if it falls by more than {rival.margin}{ousted}")
      }
    }
  }
}

fn print_quote(watch: Watch, prices: [NewPrice]) {
  terms = prices.map(new => "{road_name(new.link)} at {new.price}").join(" and ")
  best = watch.quote_several(prices)
  Console.print("With {terms}, take {road_names(best.links)}, at {best.cost}.")
}

fn main() {
  valley = Graph(towns.size, roads)
  (harbor, mine) = (0, 5)

  // The usual way, by the abbey, is refused. The refusal has the best route, so that's assessed.
  trip = valley.assess_route(harbor, mine, [4, 6, 3]) catch NotOptimal(refusal) {
    Console.print("The usual way isn't the best. Take {road_names(refusal.cheaper.links)}.")
    valley.assess_route(harbor, mine, refusal.cheaper.links)
  }

  print_report("The route", trip)
  if trip.without(1) is some(detour) {
    Console.print("With {road_name(1)} closed, take {road_names(detour.links)}.")
  }

  watch = valley.watch_route(harbor, mine, trip.plan.links)
  print_watch_list("The route", watch)
  if watch.challenger(6) is some(other) {
    Console.print("The best way by {road_name(6)} is {road_names(other.links)}, at {other.cost}.")
  }

  offer = watch.quote(4, 3)
  Console.print("With {road_name(4)} at 3, take {road_names(offer.links)}, at {offer.cost}.")

  // Neither of these prices would change the route alone, but together they do.
  print_quote(watch, [NewPrice { link: 2, price: 8 }, NewPrice { link: 6, price: 5 }])

  // A watch comes with its plan's report, so there's no need to assess the plan too.
  if valley.cheapest_tree() is some(tree) {
    clearing = valley.watch_tree(tree.links)
    print_report("The tree", clearing.report)
    print_watch_list("The tree", clearing)
    print_quote(clearing, [NewPrice { link: 0, price: 10 }, NewPrice { link: 6, price: 4 }])
  }
}
