// Finds a rack where an item would do some good, without trying every rack.

pub type Amount = Int where it >= 0

// What a rack can take: `need` up to its floor, `room` up to its capacity, and `space` at the most.
pub data Vacancy { need: Amount, room: Amount, space: Amount }

pub const no_vacancy = Vacancy { need: 0, room: 0, space: 0 }

// What an item's leaving does to its rack: `relief` less excess, and `loss` more shortfall.
pub data Departure { size: Amount, relief: Amount, loss: Amount }

// Returns how much less excess and how much less shortfall there'd be, if the item moved there.
fn Departure.benefit_at(self, vacancy: Vacancy) -> (Int, Int) {
  (@relief - max(@size - vacancy.room, 0), min(@size, vacancy.need) - @loss)
}

// The item may move there, and that lowers the excess, or the shortfall at equal excess. Whatever
// helps at one vacancy also helps at a larger one.
pub fn Departure.helps_at(self, vacancy: Vacancy) -> Bool {
  @size <= vacancy.space and @benefit_at(vacancy) > (0, 0)
}

// The item may not move there, or that would leave the balance worse.
pub fn Departure.harms_at(self, vacancy: Vacancy) -> Bool {
  @size > vacancy.space or @benefit_at(vacancy) < (0, 0)
}

// A binary tree whose root is node 1, and whose leaves are the second half of `nodes`. Each other
// node has the largest need, room and space under it, so a search can skip most of them.
pub type Vacancies { nodes: List<Vacancy>, order: List<u32>, places: List<u32> }
  claim @nodes.size == 2 * @order.size and @places.size == @order.size < 1 << 32
  claim every place, rack in @order { rack < @order.size and @places[rack] == place }
  claim every rack, place in @places { place < @order.size and @order[place] == rack }
  claim every node in 1..@order.size { is_merged(@nodes, node) }

spec fn is_merged(nodes: [Vacancy], node: Int) -> Bool {
  0 <= node
    and 2 * node + 1 < nodes.size
    and nodes[node] == largest(nodes[2 * node], nodes[2 * node + 1])
}

fn largest(a: Vacancy, b: Vacancy) -> Vacancy {
  Vacancy { need: max(a.need, b.need), room: max(a.room, b.room), space: max(a.space, b.space) }
}

pub fn Vacancies.rack_count(self) -> Size { @order.size }

pub spec fn Vacancies.at(self, rack: Int) -> Vacancy {
  if 0 <= rack < @places.size { @nodes[@order.size + @places[rack]] } else { no_vacancy }
}

// Racks with close keys share a branch. The keys only affect how soon a rack is found, and which.
pub fn Vacancies.new(vacancies: [Vacancy], keys: [(Int, Int)]) -> Vacancies {
  proved require keys.size == vacancies.size < 1 << 32
  claim result.rack_count() == vacancies.size
  claim every rack, vacancy in vacancies { result.at(rack) == vacancy }

  // A sort that looked up `keys[rack]` would only be proved in range by a claim that std assumes.
  keyed = List.filled_by(keys.size, rack => (keys[rack], u32(rack)))
  order = keyed.sorted().map(entry => entry.1)
  var places = List.filled(order.size, u32(0))
  for place, rack in order { places[rack] = u32(place) }

  var nodes = vacancies + order.map(rack => vacancies[rack])
  for node in reverse 1..order.size { nodes[node] = largest(nodes[2 * node], nodes[2 * node + 1]) }
  Vacancies { nodes, order, places }
}

pub fn Vacancies.set(edit self, rack: u32, vacancy: Vacancy) {
  proved require rack < @rack_count()
  claim @rack_count() == (old self).rack_count() and @at(rack) == vacancy
  claim every other in 0..@rack_count() { other == rack or @at(other) == (old self).at(other) }

  var node = @order.size + @places[rack]
  @nodes[node] = vacancy
  while node > 1 {
    invariant every each in 1..@order.size { each == node / 2 or is_merged(@nodes, each) }

    node /= 2
    @nodes[node] = largest(@nodes[2 * node], @nodes[2 * node + 1])
  }
}

// Returns a rack where the departure helps, if there's any. It looks first where the item fits
// best, and then where the need is greatest.
pub fn Vacancies.find(self, departure: Departure) -> u32? {
  claim if result is some(rack) {
    rack < @rack_count() and departure.helps_at(@at(rack))
  } else {
    every rack in 0..@rack_count() { not departure.helps_at(@at(rack)) }
  }

  prove every rack in 0..@rack_count() {
    if departure.helps_at(@at(rack)) { leads_to_help(@nodes, 1, departure) }
  } by {
    root_leads_to_help(self, @order.size + @places[rack], departure)
  }

  if @order.is_empty() { none } else { @find_under(1, departure) }
}

fn Vacancies.find_under(self, node: Int, departure: Departure) -> u32? {
  require 1 <= node < @nodes.size
  claim (result is not none) == leads_to_help(@nodes, node, departure)
  claim if result is some(rack) { rack < @rack_count() and departure.helps_at(@at(rack)) }
  decreases @nodes.size - node

  if not departure.helps_at(@nodes[node]) { return none }
  if node >= @order.size { return @order[node - @order.size] }

  (left, right) = (@nodes[2 * node], @nodes[2 * node + 1])
  side = Int(appeal(right, departure.size) > appeal(left, departure.size))
  @find_under(2 * node + side, departure) else @find_under(2 * node + 1 - side, departure)
}

fn appeal(vacancy: Vacancy, size: Int) -> (Int, Int, Int) {
  (min(vacancy.room, size), vacancy.need, vacancy.room)
}

// The departure helps at each node of some path from this one down to a leaf.
spec fn leads_to_help(nodes: [Vacancy], node: Int, departure: Departure) -> Bool {
  decreases max(nodes.size - node, 0)

  if not 1 <= node < nodes.size or not departure.helps_at(nodes[node]) { return false }
  2 * node >= nodes.size
    or leads_to_help(nodes, 2 * node, departure)
    or leads_to_help(nodes, 2 * node + 1, departure)
}

proof fn root_leads_to_help(tree: Vacancies, node: Int, departure: Departure) {
  require node >= 1
  claim if leads_to_help(tree.nodes, node, departure) { leads_to_help(tree.nodes, 1, departure) }

  if 1 < node < tree.nodes.size { root_leads_to_help(tree, node / 2, departure) }
}
