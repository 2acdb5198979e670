// Builds the minimal automaton of sorted paths in one pass, as Daciuk and others described it. Once
// no later path can pass through a state, it's written, unless an equal one has been already.
//
// States are written back to front, since each has to know where its targets are. So a state's
// address is its distance from the end of the finished automaton.
import leb128
import ./automaton { final_flag, first_plain_byte, many_edges }
import ./catalog { Catalog }

data Edge { byte: u8, target: Size }

// An unwritten state, `depth` bytes along the last path. Only those that are final or that branch
// are kept. Its edges to finished states are in the builder's `edges`, from `first_edge` on.
data OpenState { depth: Size, rewrite: Size?, first_edge: Size }

pub type Builder {
  last_path: List<u8> = [],
  open: List<OpenState> = [OpenState { depth: 0, rewrite: none, first_edge: 0 }],
  edges: List<Edge> = [],
  written: Written = Written {},
}

pub data Built { states: List<u8>, state_count: Size }

pub fn Builder.new() -> Builder { Builder {} }

pub fn Builder.add(edit self, path: [u8], rewrite: Size) {
  require @last_path.less(path)

  common_size = @last_path.common_prefix(path).size
  @close_below(common_size)
  @open.push(OpenState { depth: path.size, rewrite, first_edge: @edges.size })
  @last_path.truncate(common_size)
  @last_path.extend(path[common_size..])
}

pub fn Builder.finish(take self) -> Built {
  @close_below(0)

  // No other state can equal the start, so it's written last, and ends up first.
  _ = @written.state(none, @edges)
  var states = take @written.reversed
  states.reverse()
  Built { states, state_count: @written.count }
}

// Writes the last path's states that are deeper than `depth`, and leaves one open at that depth.
fn Builder.close_below(edit self, depth: Size) {
  while @open[@open.size - 1].depth > depth {
    closed = @open.pop() else panic("the start is never closed")
    var target = @written.state(closed.rewrite, @edges[closed.first_edge..])
    @edges.truncate(closed.first_edge)

    if @open[@open.size - 1].depth < depth {
      @open.push(OpenState { depth, rewrite: none, first_edge: @edges.size })
    }

    parent_depth = @open[@open.size - 1].depth
    for byte in reverse @last_path[parent_depth + 1..closed.depth] {
      target = @written.state(none, [Edge { byte, target }])
    }

    @edges.push(Edge { byte: @last_path[parent_depth], target })
  }
}

// The finished states, each of them different.
type Written {
  reversed: List<u8> = [],
  is_plain: List<Bool> = [],  // Whether each of those bytes is a state by itself.
  count: Size = 0,
  signatures: Catalog = Catalog(),  // What each state in the longer form holds,
  addresses: List<Size> = [],       // and where it is.
  signature: List<u8> = [],         // Scratch space.
}

// Returns the address of the one state that has this rewrite and these edges.
//
// Most states are a single byte, and those need no hash table. The only place for one is next to
// its target, and if the target is the newest state, nothing can lead to it yet.
inline fn Written.state(edit self, rewrite: Size?, edges: [Edge]) -> Size {
  if rewrite is none and edges is [Edge { byte, target }] and byte >= first_plain_byte {
    if target == @reversed.size {
      @reversed.push(byte)
      @is_plain.push(true)
      @count += 1
    }

    if @is_plain[target] and @reversed[target] == byte { return target + 1 }
  }

  @longer_state(rewrite, edges)
}

fn Written.longer_state(edit self, rewrite: Size?, edges: [Edge]) -> Size {
  @signature.clear()
  leb128.put(edit @signature, if rewrite is some(number) { u64(number) + 1 } else { 0 })
  for edge in edges {
    @signature.push(edge.byte)
    leb128.put(edit @signature, u64(edge.target))
  }

  number = @signatures.add(@signature)
  if number == @addresses.size {
    prepend_state(edit @reversed, rewrite, edges)
    @is_plain.grow_to(@reversed.size, false)
    @addresses.push(@reversed.size)
    @count += 1
  }

  @addresses[number]
}

fn prepend_state(edit reversed: List<u8>, rewrite: Size?, edges: [Edge]) {
  for edge in reverse edges {
    prepend_number(edit reversed, min(2 * (reversed.size - edge.target), 2 * edge.target + 1))
  }

  for edge in reverse edges { reversed.push(edge.byte) }
  if rewrite is some(number) { prepend_number(edit reversed, number) }
  if edges.size >= many_edges { reversed.push(u8(edges.size - many_edges)) }
  reversed.push(u8(min(edges.size, many_edges) + if rewrite is none { 0 } else { final_flag }))
}

fn prepend_number(edit reversed: List<u8>, number: Int) {
  start = reversed.size
  leb128.put(edit reversed, u64(number))
  reversed[start..].reverse()
}
