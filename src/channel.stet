// Routes the lines across the gap between two layers. The lines for one slot form a *net*: they
// drop from their exits to one horizontal track, and go down from there as a single line.
import ./amount { Amount }
import ./cards { grid }

// Distances from the left, all on the grid. No two nets share a source or a target.
pub data Net { sources: List<Amount>, target: Amount }

pub data Routed {
  track: Size?,  // counted from the top, or none if the net is one straight line
  // Where the net leaves its track. That's over its target, unless another net's line is still
  // there. Then it goes down between the grid's lines, and steps across below the last track.
  drop: Amount,
}

fn Net.left(self) -> Int { min(@sources.min() else @target, @target) }
fn Net.right(self) -> Int { max(@sources.max() else @target, @target) }
fn Net.passes(self, x: Int) -> Bool { @left() < x < @right() }
fn Net.is_straight(self) -> Bool { @left() == @right() }
fn Net.overlaps(self, other: Net) -> Bool { @left() <= other.right() and other.left() <= @right() }

// A sidestep is worse to look at than a few crossings.
const sidestep_cost = 10

// What it costs to give `upper` a higher track than `lower`.
fn cost_above(upper: Net, lower: Net) -> Int {
  crossings = lower.sources.count(x => upper.passes(x)) + Int(lower.passes(upper.target))
  crossings + if lower.sources.has(upper.target) { sidestep_cost } else { 0 }
}

// Orders the nets from the top, each time taking the one that costs least to put above the rest.
fn stacking_order(nets: [Net]) -> List<Size> {
  claim never panics except [amount.too_large]
  claim terminates
  claim every at in result { at < nets.size }

  var left = List.filled_by(nets.size, at => Size(at)).filter(at => not nets[at].is_straight())
  var regrets = nets.map(net => amount.sum(left.map(other => regret(net, nets[other]))))
  var order = List<Size>()
  while left.find_min_by(at => regrets[at]) is some(position) {
    taken = left.remove(position)
    for at in left {
      regrets[at] = amount.of(regrets[at] - regret(nets[at], nets[taken]))
    }

    order.push(taken)
  }

  order
}

// How much better it would be to have these two the other way up.
fn regret(upper: Net, lower: Net) -> Int {
  if not upper.overlaps(lower) { return 0 }
  max(cost_above(upper, lower) - cost_above(lower, upper), 0)
}

// A net steps aside toward where it came from. But the space on its left belongs to any net whose
// target is next door, since both might need it.
fn sidestep(net: Net, nets: [Net]) -> Int {
  has_room = net.left() < net.target and not nets.any(other => other.target == net.target - grid)
  if has_room { -grid / 2 } else { grid / 2 }
}

pub fn route(nets: [Net]) -> List<Routed> {
  claim never panics except [amount.too_large]
  claim terminates
  claim result.size == nets.size

  var routes = nets.map(net => Routed { track: none, drop: net.target })
  order = stacking_order(nets)
  for position, at in order {
    invariant routes.size == nets.size
      and every routed in routes { routed.track is not some(track) or track < position }

    var track = 0
    for higher in order[..position] {
      if routes[higher].track is some(taken) and nets[at].overlaps(nets[higher]) {
        track = max(track, taken + 1)
      }
    }

    routes[at].track = track
    if order[position + 1..].any(lower => nets[lower].sources.has(nets[at].target)) {
      routes[at].drop = amount.of(nets[at].target + sidestep(nets[at], nets))
    }
  }

  routes
}

test "lines that fan out don't cross, and a straight one needs no track" {
  nets = [
    Net { sources: [0], target: 0 },
    Net { sources: [64], target: 208 },
    Net { sources: [128], target: 416 },
  ]
  expect route(nets).map(routed => routed.track) == [none, 1, 0]
}

test "when two lines swap places, one of them steps aside" {
  expect route([Net { sources: [0], target: 64 }, Net { sources: [64], target: 0 }])
    == [Routed { track: 0, drop: 56 }, Routed { track: 1, drop: 0 }]
}
