// Finds the best way to place leftover cases. That's a minimum-cost flow, which this solves by
// Goldberg and Tarjan's cost scaling. The library's has 32-bit costs, and no rule for ties.
//
// Lots and takers are the nodes of a graph. A leftover moves from a lot to a taker by taking an
// option, and moves back by giving it up. Each node has a price, and an option's margin is its
// worth less the rise in price along it. If every option with a positive margin is taken, and none
// with a negative one, then no other choice that meets the quotas is worth more.

// A taker may have one leftover of a lot. Both are the numbers of nodes.
pub data Option { lot: Int, taker: Int, worth: Int }

// `is_taken` has a flag for each option, and `prices` has a number for each node.
pub data Choice { is_taken: List<Bool>, prices: List<i128> }

// How much the tolerance shrinks each time. Any factor gives the same answer, and this one is
// quick.
const step = 8

// Takes `quotas[node]` of the options at each node, which has to be possible, so that they're worth
// the most in all. Of choices that tie, it takes the first option if it can, then the next, and so
// on. That's quickest if each taker's options are listed together.
pub fn choose(options: [Option], quotas: [Int]) -> Choice {
  var market = Market(options, quotas)
  var tolerance = i128(options.map(option => option.worth.abs()).max() else 0) * market.scale
  loop {
    decreases max(tolerance, 0)

    tolerance = max(tolerance / step, 1)
    market.settle(tolerance)
    if tolerance == 1 { break }
  }

  market.round_prices()
  market.break_ties()
  Choice { is_taken: market.is_taken, prices: market.prices }
}

// `links` has the numbers of each node's options. `surplus` is how many more leftovers a node holds
// than it should, and is negative if it's short. Prices count in parts of `1 / scale` of a worth.
type Market {
  options: [Option],
  links: List<List<Int>>,
  is_taken: List<Bool>,
  surplus: List<Int>,
  prices: List<i128>,
  scale: Int,
}

// Every leftover starts at its lot.
fn Market.new(options: [Option], quotas: [Int]) -> Market {
  var links = List.filled(quotas.size, List<Int>()), surplus = List.filled(quotas.size, 0)
  for at, option in options {
    links[option.lot].push(at)
    links[option.taker].push(at)
    surplus[option.lot] = quotas[option.lot]
    surplus[option.taker] = -quotas[option.taker]
  }

  Market {
    options,
    links,
    is_taken: List.filled(options.size, false),
    surplus,
    prices: List.filled(quotas.size, i128(0)),
    scale: quotas.size + 1,
  }
}

// A leftover can only cross an option in one direction, from its source to its target.
fn Market.source(self, at: Int) -> Int {
  if @is_taken[at] { @options[at].taker } else { @options[at].lot }
}

fn Market.target(self, at: Int) -> Int {
  if @is_taken[at] { @options[at].lot } else { @options[at].taker }
}

// What crossing an option gains: its margin if it's taken, and the opposite if it's given up.
fn Market.gain(self, at: Int) -> i128 {
  option = @options[at]
  margin = i128(option.worth) * @scale + @prices[option.lot] - @prices[option.taker]
  if @is_taken[at] { -margin } else { margin }
}

fn Market.cross(edit self, at: Int) {
  @surplus[@source(at)] -= 1
  @surplus[@target(at)] += 1
  @is_taken[at] = not @is_taken[at]
}

// Meets every quota, and leaves no crossing that would gain more than the tolerance.
fn Market.settle(edit self, tolerance: i128) {
  for at in 0..@options.size {
    if @gain(at) > tolerance { @cross(at) }
  }

  var waiting = Deque<Int>(), tried = List.filled(@links.size, 0)
  for node, count in @surplus {
    if count > 0 { waiting.push_back(node) }
  }

  // Each turn crosses an option or raises a price. No price rises more than `raises` times, and
  // an option is crossed at most twice for each time that the price at one of its ends does.
  raises = (2 * step + 1) * @links.size
  for _ in 0..(raises + 1) * (@links.size + 2 * @options.size) {
    node = waiting.pop_front() else return
    for position in tried[node]..@links[node].size {
      if @surplus[node] == 0 { break }
      tried[node] += 1
      at = @links[node][position]
      if @source(at) != node or @gain(at) <= 0 { continue }
      if @surplus[@target(at)] == 0 { waiting.push_back(@target(at)) }
      @cross(at)
    }

    if @surplus[node] > 0 {
      @prices[node] += tolerance - @best_gain(node)
      tried[node] = 0
      waiting.push_back(node)
    }
  }
}

fn Market.best_gain(self, node: Int) -> i128 {
  var best: i128? = none
  for at in @links[node] {
    if @source(at) == node { best = max(@gain(at), best else i128.min_value()) }
  }

  best else panic("the quotas can be met, so a surplus has somewhere to go")
}

// Rounds the prices to whole worths, so that no crossing gains anything. One that gained a single
// part would only gain a whole worth if its source's price had no remainder. There are more
// remainders than nodes, so every price can first be shifted to have one.
fn Market.round_prices(edit self) {
  var is_used = List.filled(@scale, false)
  for price in @prices { is_used[Int(price % @scale)] = true }
  unused = is_used.find(false) else panic("there are more remainders than nodes")
  for edit price in @prices { price = (price + @scale - unused) / @scale }
  @scale = 1
}

// The choices that tie with this one differ from it just by cycles of options with no margin. So
// each of those options, in turn, is taken if it's on a cycle with later ones, and is then final.
fn Market.break_ties(edit self) {
  tied = List.filled_by(@options.size, at => at).filter(at => @gain(at) == 0)
  var ties = Ties {
    open: List.filled(@links.size, List<Int>()),
    group: List.filled(@links.size, -1),
    onward: List.filled(@links.size, none),
  }

  for _, at in reverse tied {
    ties.open[@options[at].lot].push(at)
    ties.open[@options[at].taker].push(at)
  }

  for at in tied {
    _ = ties.open[@options[at].lot].pop()
    _ = ties.open[@options[at].taker].pop()
    if @is_taken[at] { continue }
    for crossing in ties.cycle_through(self, at) { @cross(crossing) }
  }
}

// `open` has each node's tied options that aren't final, with the earliest at the end. No cycle
// has nodes from two groups. During a search, `onward` has the option by which a node was reached.
type Ties { open: List<List<Int>>, group: List<Int>, onward: List<Int?> }

// Returns a cycle of this option and open ones, or an empty list if there's none.
fn Ties.cycle_through(edit self, market: Market, at: Int) -> List<Int> {
  option = market.options[at]
  if @group[option.lot] != @group[option.taker] { return [] }

  reached = @search_back(market, at)
  var cycle = List<Int>(), node = option.taker
  if @onward[node] is none {
    // Nothing leads into these nodes from the rest of their group, and nothing ever will.
    for member in reached { @group[member] = at }
  } else {
    for _ in reached {
      crossing = @onward[node] else panic("a search only goes on from nodes that it has reached")
      cycle.push(crossing)
      if crossing == at { break }
      node = market.target(crossing)
    }
  }

  for member in reached { @onward[member] = none }
  cycle
}

// Returns the nodes that lead to an option's lot, nearest first, and stops once its taker is one.
fn Ties.search_back(edit self, market: Market, at: Int) -> List<Int> {
  option = market.options[at]
  var reached: List<Int> = [option.lot]
  @onward[option.lot] = at
  for position in 0..@open.size {
    node = reached.get(position) else break
    for crossing in @open[node] {
      source = market.source(crossing)
      if @onward[source] is not none or @group[source] != @group[node] { continue }
      @onward[source] = crossing
      reached.push(source)
      if source == option.taker { return reached }

      // The taker's option is likely to be a lot's earliest, and looking ahead saves a wide search.
      if @open[source].last() is some(earliest) and market.source(earliest) == option.taker {
        @onward[option.taker] = earliest
        return reached + [option.taker]
      }
    }
  }

  reached
}
