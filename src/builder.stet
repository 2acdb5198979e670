// Builds the minimal automaton of sorted paths in one pass, as Daciuk and others described it. Once
// no later path can pass through a state, it's written, unless an equal one has been already.
//
// States are written back to front, since each has to know where its targets are. So a state's
// address is its distance from the end of the finished automaton.
import leb128
import ./automaton { final_flag, first_plain_byte, many_edges }
import ./catalog { Catalog }

data Edge { byte: u8, target: Size }

// An unwritten state, `depth` bytes along the last path. Only those that are final or that branch
// are kept. Its edges to finished states are in the builder's `edges`, from `first_edge` on.
data OpenState { depth: Size, rewrite: Size?, first_edge: Size }

pub type Builder {
  last_path: List<u8> = [],
  open: List<OpenState> = [OpenState { depth: 0, rewrite: none, first_edge: 0 }],
  edges: List<Edge> = [],
  written: Written = Written {},
}

pub data Built { states: List<u8>, state_count: Size }

pub fn Builder.new() -> Builder { Builder {} }

pub fn Builder.add(edit self, path: [u8], rewrite: Size) {
  require @last_path.less(path)

  common_size = @last_path.common_prefix(path).size
  @close_below(common_size)
  @open.push(OpenState { depth: path.size, rewrite, first_edge: @edges.size })
  @last_path.truncate(common_size)
  @last_path.extend(path[common_size..])
}

pub fn Builder.finish(take self) -> Built {
  @close_below(0)

  // No other state can equal the start, so it's written last, and ends up first.
  _ = @written.state(none, @edges)
  var states = take @written.reversed
  states.reverse()
  Built { states, state_count: @written.count }
}

// Writes the last path's states that are deeper than `depth`, and leaves one open at that depth.
fn Builder.close_below(edit self, depth: Size) {
  while @open[@open.size - 1].depth > depth {
    closed = @open.pop() else panic("the start is never closed")
    var target = @written.state(closed.rewrite, @edges[closed.first_edge..])
    @edges.truncate(closed.first_edge)

    if @open[@open.size - 1].depth < depth {
      @open.push(OpenState { depth, rewrite: none, first_edge: @edges.size })
    }

    parent_depth = @open[@open.size - 1].depth
    for byte in reverse @last_path[parent_depth + 1..closed.depth] {
      target = @written.state_before(byte, target)
    }

    @edges.push(Edge { byte: @last_path[parent_depth], target })
  }
}

// The finished states, each of them different.
//
// Most are written next to one of their targets, and those need no hash table: there's only one
// place to look for an equal one, which is next to the newest of its targets.
type Written {
  reversed: List<u8> = [],
  is_address: List<Bool> = [false],  // Whether a state begins at each distance from the end.
  count: Size = 0,
  signatures: Catalog = Catalog(),  // What each of the other states holds,
  addresses: List<Size> = [],       // and where it is.
  scratch: List<u8> = [],
}

// Returns the address of the one state that has this rewrite and these edges.
fn Written.state(edit self, rewrite: Size?, edges: [Edge]) -> Size {
  if edges.max_by(edge => edge.target) is some(newest) {
    // Nothing can lead to the last state yet.
    if newest.target == @reversed.size { return @write(rewrite, edges) }

    @scratch.clear()
    prepend_state(edit @scratch, newest.target, rewrite, edges)
    address = newest.target + @scratch.size
    if @reversed[newest.target..].starts_with(@scratch) and @is_address[address] { return address }
  }

  @scratch.clear()
  leb128.put(edit @scratch, if rewrite is some(number) { u64(number) + 1 } else { 0 })
  for edge in edges {
    @scratch.push(edge.byte)
    leb128.put(edit @scratch, u64(edge.target))
  }

  number = @signatures.add(@scratch)
  if number == @addresses.size { @addresses.push(@write(rewrite, edges)) }
  @addresses[number]
}

// Does what `state` does for one edge, with shortcuts for the states that are a single byte.
inline fn Written.state_before(edit self, byte: u8, target: Size) -> Size {
  if byte >= first_plain_byte {
    if target == @reversed.size {
      @reversed.push(byte)
      @is_address.push(true)
      @count += 1
    }

    if @reversed[target] == byte and @is_address[target + 1] { return target + 1 }
  }

  @state(none, [Edge { byte, target }])
}

fn Written.write(edit self, rewrite: Size?, edges: [Edge]) -> Size {
  prepend_state(edit @reversed, 0, rewrite, edges)
  @is_address.grow_to(@reversed.size, false)
  @is_address.push(true)
  @count += 1
  @reversed.size
}

// `offset` is how many of the automaton's bytes are left out of `reversed`.
fn prepend_state(edit reversed: List<u8>, offset: Size, rewrite: Size?, edges: [Edge]) {
  if rewrite is none
      and edges is [edge]
      and edge.byte >= first_plain_byte
      and edge.target == offset + reversed.size {
    reversed.push(edge.byte)
    return
  }

  for edge in reverse edges {
    distance = offset + reversed.size - edge.target
    prepend_number(edit reversed, min(2 * distance, 2 * edge.target + 1))
  }

  for edge in reverse edges { reversed.push(edge.byte) }
  if rewrite is some(number) { prepend_number(edit reversed, number) }
  if edges.size >= many_edges { reversed.push(u8(edges.size - many_edges)) }
  reversed.push(u8(min(edges.size, many_edges) + if rewrite is none { 0 } else { final_flag }))
}

fn prepend_number(edit reversed: List<u8>, number: Int) {
  start = reversed.size
  leb128.put(edit reversed, u64(number))
  reversed[start..].reverse()
}
