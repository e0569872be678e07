// The links that could be built on a map, and what each would cost.
import unicode
import ./mistakes { Mistake }
import ./network { Ends, Network }
import ./syntax
import ./village_map { VillageMap }

pub const max_routes = 5000
const max_cost_digits = 9

pub type Cost = Int where 0 <= it <= 999_999_999
pub type RouteNumber = Int where 0 <= it < max_routes

// Routes are numbered from 0 in the order of their lines, which tells a repeated one from the
// first.
pub data Route { number: RouteNumber, ends: Ends, cost: Cost }

// Orders routes by their cost, and then by their line.
pub fn Route.rank(self) -> Int { @cost * max_routes + @number }

pub type Survey { pub readonly map: VillageMap, pub readonly routes: List<Route> }
  claim are_routes_on(@map.network, @routes)

pub spec fn are_routes_on(network: Network, routes: [Route]) -> Bool {
  routes.size <= max_routes and every number, route in routes {
    route.number == number
      and route.ends.from < network.village_count
      and route.ends.to < network.village_count
  }
}

pub type BadRoute = bad_cost | chain | unknown_village(Text) | too_many_routes

BadRoute is Shown {
  fn text(self) -> Text {
    match self {
      :bad_cost =>
        "end a route with a colon and a cost of one to nine digits, as in Glen - Tor: 900"
      :chain => "a route joins just two villages, so give each link a line of its own"
      :unknown_village(name) => "{name} isn't on the map"
      :too_many_routes => "there can be at most {max_routes.with_commas()} routes"
    }
  }
}

pub fn Survey.new(take map: VillageMap) -> Survey { Survey { map, routes: [] } }

// Takes a route such as "Glen - Tor: 900", a blank line or a comment. A name can have a colon too,
// so the cost follows the last one.
pub fn Survey.add_line(edit self, line: [u8]) {
  claim identical(@map, old @map) and (old @routes).is_prefix_of(@routes)
  claim if fails { @routes.size == old @routes.size }
  claim if succeeds {
    @routes.size == old @routes.size + Int(syntax.content_of(line) is not none)
  }

  text = syntax.content_of(line) else return
  (link, some(quote)) = text.cut_last(':') else fail BadRoute.bad_cost
  cost = parse_cost(unicode.trim(quote)) else fail BadRoute.bad_cost
  ends = ends_of(@map, link)
  if @routes.size == max_routes { fail BadRoute.too_many_routes }
  @routes.push(Route { number: @routes.size, ends, cost })
}

fn parse_cost(digits: Str) -> Cost? {
  if digits.size > max_cost_digits { return none }
  Cost.of(try digits.parse_digits(10))
}

fn ends_of(map: VillageMap, link: Str) -> Ends {
  [first, second] = syntax.names_in(link, allows_lone_village: false) else fail BadRoute.chain
  from = map.find(first) else fail BadRoute.unknown_village(first)
  to = map.find(second) else fail BadRoute.unknown_village(second)
  if from == to { fail Mistake.link_to_itself }
  Ends { from, to }
}
