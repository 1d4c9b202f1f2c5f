// What an audit reports. It holds positions and counts, and none of a message's bytes.

import error

pub data Audit {
  // Every surviving view, by its chain's number and then in the chain's order.
  views: List<LiveView>,
  // How many chains haven't been released. An empty one has no views.
  chains: Size,
  chunks: Size,
  // How many bytes have been wiped since the pool was made.
  wiped_bytes: Int,
}

pub data LiveView {
  // The chain's number, as in its dump. A released chain's number is used again.
  chain: Size,
  label: Text,
  // Where the view starts in its chain.
  offset: Size,
  size: Size,
  secret_bytes: Size,
  chunk: Size,
  chunk_offset: Size,
  // These aren't among the secret bytes.
  unvetted_bytes: Size = 0,
}

// That a chain has a view of a span of a chunk. The claims about an audit use this.
pub spec data Holding { chain: Int, chunk: Int, start: Int, end: Int }

pub spec fn holdings_in(views: [LiveView]) -> [Holding] {
  views.map(view => Holding {
    chain: view.chain,
    chunk: view.chunk,
    start: view.chunk_offset,
    end: view.chunk_offset + view.size,
  })
}

// Returns the views that are keeping a secret from being wiped. An unvetted byte may be one.
pub fn Audit.secret_views(self) -> List<LiveView> {
  @views.filter(view => view.secret_bytes > 0 or view.unvetted_bytes > 0)
}

pub Audit is Shown {
  fn text(self) -> Text {
    var out = "{@chains.with_noun("chain", "chains")}, {@views.size.with_noun("view", "views")}"
    out.add(", {@chunks.with_noun("chunk", "chunks")}")
    out.add(", {@wiped_bytes.with_noun("byte", "bytes")} wiped")
    for view in @views { out.add("\n  {view}") }
    out
  }
}

pub LiveView is Shown {
  fn text(self) -> Text {
    in_chain = "chain {@chain} ({printable(@label)}) {@offset}..{@offset + @size}"
    in_chunk = "chunk {@chunk} {@chunk_offset}..{@chunk_offset + @size}"
    var out = "{in_chain} is {in_chunk}, {@secret_bytes} secret"
    if @unvetted_bytes > 0 { out.add(", {@unvetted_bytes} unvetted") }
    out
  }
}

// Escapes a label's control characters, so that a name from outside can't forge a line of a report.
pub fn printable(label: Str) -> Text { error.printable(label, Size.max_items()) }
