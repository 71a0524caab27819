// Evens out the parts around some homes, by having neighbors trade the nodes on their boundaries.
//
// A town is an area of heavy places. The parts near one have to reach in between other homes, and
// those beyond have to move up behind them. A cut that goes by totals can't foresee that, but small
// trades get there. Each part has a price for holding weight, which rises while the part is heavy
// and falls while it's light, so weight keeps flowing from the town even through parts that have
// enough. A trade is made if it lowers the cost, and otherwise by chance, as in annealing.

import graph { Graph }
import random { Rng }
import ./balance { WeightRange }
import ./blocks { Blocks }
import ./catchments
import ./limbs { LimbFinder }
import ./region { Region }

// A trade that adds c to the cost is made with a chance of e^-c. Weights are measured in mean
// nodes. These numbers were tuned on county-like maps.
const border_cost = 2.0     // For each cut border. It keeps the parts compact, and so free to move.
const excess_cost = 0.5     // For the square of a part's distance from the mean part.
const misfit_cost = 4.0     // For each part that's outside the allowed range.
const max_price_step = 0.3  // How far a price can move in one round.

// Even weightless nodes have a price, so that a light part spreads across them to a town.
const min_priced_weight = 0.25

// Trading looks at this many borders in less time than a tree over homes takes to visit one node.
// Weighing up an offer takes as long as a few more.
const borders_per_visit = 6
const borders_per_offer = 4

// Divides a region into parts that obey every rule, apart from which has which number, and returns
// each node's part. It gives up after about as long as trees would take to visit `budget` nodes.
pub fn divide(
  region: Region,
  quota: Int,
  allowed: WeightRange,
  budget: Int,
  edit rng: Rng,
) -> List<Int>? {
  require 2 <= region.homes.size <= quota

  var corridor_visits = 0
  blocks = try Blocks.of(region, edit rng, edit corridor_visits)
  if blocks.weights.size < quota { return none }

  border_budget = (budget - corridor_visits) * borders_per_visit
  var market = Market.new(blocks, quota, allowed, edit rng)
  while market.misfit_count > 0 {
    for _ in 0..market.offers.size {
      if market.visits >= border_budget { return none }
      node =
        market.offers.pop_front() else panic("a round only takes the offers that it began with")
      market.offer(node, edit rng)
      if market.misfit_count == 0 { break }
    }

    market.adjust_prices()
  }

  blocks.numbers.map(block => market.parts[block])
}

// Its nodes are the blocks. Every part is always connected, and keeps its home if it has one.
type Market {
  weights: [Int],
  neighbors: read Graph,
  is_home: List<Bool>,
  allowed: WeightRange,
  mean_node: F64,
  mean_part: F64,
  parts: List<Int>,
  loads: List<Int>,  // The weight of each part.
  prices: List<F64>,
  misfit_count: Int,
  offers: Deque<u32>,  // The nodes that wait to be offered. All those on a boundary are here.
  is_offered: List<Bool>,
  limbs: LimbFinder,
  visits: Int = 0,  // How many borders have been looked at.
}

// The parts begin as catchments. One that has no home grows from a random node, and can drift.
fn Market.new(blocks: Blocks, quota: Int, allowed: WeightRange, edit rng: Rng) -> Market {
  Blocks { weights, neighbors, homes, .. } = blocks
  var is_home = List.filled(weights.size, false)
  for home in homes { is_home[home] = true }

  nodes = List.filled_by(weights.size, node => Int(node))
  roots = homes + rng.sample(nodes.filter(node => not is_home[node]), quota - homes.size)

  // If a node could count for nothing, one catchment would take all the weightless land, and wall
  // in the other homes. The halving keeps the total within an Int.
  sizes = weights.map(weight => weight / 2 + 1)
  parts = catchments.grow(sizes, neighbors, roots, none, edit rng)
    .map(owner => Int(owner else panic("the nodes are connected")))

  var loads = List.filled(quota, 0)
  for node, part in parts { loads[part] += weights[node] }

  var offers = Deque<u32>()
  for node in nodes { offers.push_back(u32(node)) }

  total = F64(loads.sum())
  Market {
    weights,
    neighbors,
    is_home,
    allowed,
    mean_node: total / F64(weights.size),
    mean_part: total / F64(quota),
    parts,
    misfit_count: loads.count(load => not allowed.has(load)),
    loads,
    prices: List.filled(quota, 0.0),
    offers,
    is_offered: List.filled(weights.size, true),
    limbs: LimbFinder.new(neighbors),
  }
}

// Offers a node to a part beside it.
fn Market.offer(edit self, node: u32, edit rng: Rng) {
  around = @neighbors.successors(node)
  @visits += borders_per_offer + around.size
  seller = @parts[node]
  buyer = @pick_buyer(node, edit rng) else {
    @is_offered[node] = false
    return
  }

  @offers.push_back(node)
  newly_cut = around.sum(next => Int(@parts[next] == seller) - Int(@parts[next] == buyer))
  allowance = -rng.float().ln() - border_cost * F64(newly_cut)

  // Most limbs are the node alone, so most offers can be turned down without a search.
  if @trade_cost(seller, buyer, @weights[node]) > allowance { return }
  limb = @limbs.find(node, @neighbors, @parts, @is_home, edit rng, edit @visits) else return
  weight = limb.sum(member => @weights[member])
  if @trade_cost(seller, buyer, weight) > allowance { return }

  @add_load(seller, -weight)
  @add_load(buyer, weight)
  for member in limb { @parts[member] = buyer }
  for next in around {
    if not replace(edit @is_offered[next], true) { @offers.push_back(next) }
  }
}

// The part across a random one of the node's cut borders, if it has any.
fn Market.pick_buyer(self, node: u32, edit rng: Rng) -> Int? {
  var buyer: Int? = none, count = 0
  for next in @neighbors.successors(node) {
    if @parts[next] == @parts[node] { continue }
    count += 1
    if rng.below(count) == 0 { buyer = @parts[next] }
  }

  buyer
}

fn Market.trade_cost(self, seller: Int, buyer: Int, weight: Int) -> F64 {
  priced_weight = max(F64(weight) / @mean_node, min_priced_weight)
  (@prices[buyer] - @prices[seller]) * priced_weight
    + (@load_cost(@loads[seller] - weight) - @load_cost(@loads[seller]))
    + (@load_cost(@loads[buyer] + weight) - @load_cost(@loads[buyer]))
}

fn Market.load_cost(self, load: Int) -> F64 {
  excess_cost * @excess(load).powi(2) + if @allowed.has(load) { 0.0 } else { misfit_cost }
}

fn Market.excess(self, load: Int) -> F64 { (F64(load) - @mean_part) / @mean_node }

fn Market.add_load(edit self, part: Int, weight: Int) {
  @misfit_count += Int(@allowed.has(@loads[part])) - Int(@allowed.has(@loads[part] + weight))
  @loads[part] += weight
}

fn Market.adjust_prices(edit self) {
  for part in 0..@loads.size {
    @prices[part] += max_price_step * @excess(@loads[part]).clamp(-1.0, 1.0)
  }
}
