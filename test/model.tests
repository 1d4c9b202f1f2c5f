// Runs generated steps on a pool and on a plain model, and checks every rule after each one.
//
// The model knows nothing of chunks, views or counts. Each byte that's ever written gets an id, and
// a chain is a list of ids. The pool is only seen through its public calls.

import random
import wipechain { Chain, Pool }

type Kind = ordinary | unvetted | secret

data Byte { value: u8, kind: Kind }

fn Byte.is_protected(self) -> Bool { @kind != :ordinary }

type Model { bytes: List<Byte> = [], chains: List<List<Size>> = [] }

fn Model.add(edit self, values: [u8], kind: Kind) -> List<Size> {
  values.map(value => {
    @bytes.push(Byte { value, kind })
    Size(@bytes.size - 1)
  })
}

fn Model.copy_of(edit self, ids: [Size]) -> List<Size> {
  ids.flat_map(id => @add([@bytes[id].value], @bytes[id].kind))
}

// Returns what a compaction leaves in a chain. An unvetted byte that's held twice stays itself.
fn Model.compacted(edit self, ids: [Size]) -> List<Size> {
  var holders = Map<Size, Int>()
  for id in @chains.flatten() { holders.increment(id) }
  ids.flat_map(id => {
    if @bytes[id].kind == :unvetted and holders[id] > 1 { [id] } else { @copy_of([id]) }
  })
}

fn Model.held(self) -> Set<Size> { Set.of(@chains.flatten()) }

// Every protected byte that nobody holds should have been wiped once, and no other byte at all.
fn Model.wiped_bytes(self) -> Int {
  @bytes.count(byte => byte.is_protected()) - @held().count(id => @bytes[id].is_protected())
}

// Each number picks a chain or a position, by its remainder.
type Step =
  | new_chain
  | release(u8)
  | append(u8, u8, Kind)
  | receive(u8, u8, u8, u8, Kind)
  | failed_receive(u8, u8, u8, Kind)
  | mark(u8, u8, u8)
  | vet(u8, u8, u8)
  | slice(u8, u8, u8)
  | duplicate(u8, u8, u8)
  | split(u8, u8)
  | join(u8, u8)
  | drop_front(u8, u8)
  | truncate(u8, u8)
  | compact(u8)

data Dropped {}

// A pool and its model, with their chains in the same order.
type Pair { pool: Pool, chains: List<Chain> = [], model: Model = Model {} }

fn Pair.pick(self, number: u8) -> Size { Int(number) % @chains.size }

fn Pair.position(self, index: Size, number: u8) -> Size { Int(number) % (@chains[index].size + 1) }

fn Pair.range(self, index: Size, a: u8, b: u8) -> (Size, Size) {
  (min(@position(index, a), @position(index, b)), max(@position(index, a), @position(index, b)))
}

// Returns bytes that are never zero, and differ from their neighbors.
fn Pair.fresh_values(self, size: Size) -> List<u8> {
  List.filled_by(size, at => u8(1 + (@model.bytes.size + at) % 255))
}

fn Pair.add_chain(edit self, take chain: Chain, take ids: List<Size>) {
  @chains.push(chain)
  @model.chains.push(ids)
}

fn Pair.apply(edit self, step: Step) {
  if @chains.is_empty() { @add_chain(@pool.new_chain("first"), []) }
  match step {
    :new_chain => @add_chain(@pool.new_chain("new"), [])
    :release(pick) => {
      index = @pick(pick)
      @pool.release(@chains.remove(index))
      @model.chains.remove(index)
    }
    :append(pick, size, kind) => @append(@pick(pick), Int(size) % 24, kind)
    :receive(pick, size, extra, kept, kind) => @receive(@pick(pick), size, extra, kept, kind)
    :failed_receive(pick, size, extra, kind) => @receive(@pick(pick), size, extra, none, kind)
    :mark(pick, a, b) => {
      index = @pick(pick)
      (from, to) = @range(index, a, b)
      @pool.mark_secret(@chains[index], from, to)
      for id in @model.chains[index][from..to] { @model.bytes[id].kind = :secret }
    }
    :vet(pick, a, b) => {
      index = @pick(pick)
      (from, to) = @range(index, a, b)
      @pool.vet(@chains[index], from, to)
      for id in @model.chains[index][from..to] {
        if @model.bytes[id].kind == :unvetted { @model.bytes[id].kind = :ordinary }
      }
    }
    :slice(pick, a, b) => {
      index = @pick(pick)
      (from, to) = @range(index, a, b)
      sliced = @pool.slice(@chains[index], from, to, "slice")
      @add_chain(sliced, copy @model.chains[index][from..to])
    }
    :duplicate(pick, a, b) => {
      index = @pick(pick)
      (from, to) = @range(index, a, b)
      ids = @model.copy_of(copy @model.chains[index][from..to])
      duplicate = @pool.duplicate(@chains[index], from, to, "duplicate")
      expect_fewest_views(@pool, duplicate)
      @add_chain(duplicate, ids)
    }
    :split(pick, at) => {
      index = @pick(pick)
      size = @position(index, at)
      ids = copy @model.chains[index][..size]
      @model.chains[index].remove_range(0, size)
      front = @pool.split_front(edit @chains[index], size, "front")
      @add_chain(front, ids)
    }
    :join(pick, other) => if @chains.size > 1 {
      tail_index = @pick(other)
      tail = @chains.remove(tail_index)
      ids = @model.chains.remove(tail_index)
      index = @pick(pick)
      @pool.join(edit @chains[index], tail)
      @model.chains[index].append(ids)
    }
    :drop_front(pick, at) => {
      index = @pick(pick)
      size = @position(index, at)
      @pool.drop_front(edit @chains[index], size)
      @model.chains[index].remove_range(0, size)
    }
    :truncate(pick, at) => {
      index = @pick(pick)
      size = @position(index, at)
      @pool.truncate(edit @chains[index], size)
      @model.chains[index].truncate(size)
    }
    :compact(pick) => @compact(@pick(pick))
  }
}

fn Pair.compact(edit self, index: Size) {
  (old_ids, old_spots) = (copy @model.chains[index], @spots(index))
  @pool.compact(@chains[index])
  ids = @model.compacted(old_ids)
  spots = @spots(index)
  var copies = List<Spot>()
  for at, spot in spots {
    stays = ids[at] == old_ids[at]
    if stays {
      expect spot.chunk == old_spots[at].chunk and spot.at == old_spots[at].at
    } else {
      copies.push(spot)
    }

    // Bytes that are side by side share a view, unless they were in two and have stayed there.
    if at > 0 and spots[at - 1].chunk == spot.chunk and spots[at - 1].at + 1 == spot.at {
      expect not spot.starts_view or (stays and old_spots[at].starts_view)
    }
  }

  expect Set.of(copies.map(spot => spot.chunk)).size
    == Int(copies.size).ceil_div(@pool.chunk_size())
  if copies.size == spots.size { expect_fewest_views(@pool, @chains[index]) }
  @model.chains[index] = ids
}

// Where the audit says that a byte is.
data Spot { chunk: Size, at: Int, starts_view: Bool }

fn Pair.spots(self, index: Size) -> List<Spot> {
  dump = @pool.dump(@chains[index])
  @pool.audit().views.filter(view => dump.starts_with("chain {view.chain} (")).flat_map(view => {
    List.filled_by(view.size, i => {
      Spot { chunk: view.chunk, at: view.chunk_offset + i, starts_view: i == 0 }
    })
  })
}

fn Pair.append(edit self, index: Size, size: Size, kind: Kind) {
  values = @fresh_values(size)
  match kind {
    :ordinary => @pool.append(edit @chains[index], values)
    :unvetted => @pool.append_unvetted(edit @chains[index], values)
    :secret => @pool.append_secret(edit @chains[index], values)
  }

  ids = @model.add(values, kind)
  @model.chains[index].append(ids)
}

// Writes every byte that's lent, and then keeps some of them, or fails if `kept` is none. Only an
// unvetted receive may be lent extra bytes.
fn Pair.receive(edit self, index: Size, size: u8, extra: u8, kept: u8?, kind: Kind) {
  least = 1 + Int(size) % @pool.chunk_size()
  most = least + if kind == :unvetted { Int(extra) % (2 * @pool.chunk_size()) } else { 0 }
  var values = @fresh_values(most)
  edit chain = @chains[index]
  written = {
    match kind {
      :ordinary => @pool.receive(edit chain, most, room => fill(edit room, edit values, kept))
      :secret => @pool.receive_secret(edit chain, most, room => fill(edit room, edit values, kept))
      :unvetted => @pool.receive_unvetted(edit chain, most, least, room => {
        fill(edit room, edit values, kept)
      })
    }
  } catch Dropped {} {
    0
  }

  expect values.size >= least and written == Int(kept else 0) % (values.size + 1)
  ids = @model.add(values, kind)
  @model.chains[index].extend(ids[..written])
}

// Cuts the values down to those that fit, and writes them.
fn fill(edit room: [u8], edit values: List<u8>, kept: u8?) -> Int {
  values.truncate(room.size)
  room.copy_from(values)
  Int(kept else fail Dropped {}) % (room.size + 1)
}

fn expect_fewest_views(pool: Pool, chain: Chain) {
  var views = 0
  pool.expose(chain, 0, chain.size, _ => { views += 1 })
  expect views == Int(chain.size).ceil_div(pool.chunk_size())
}

// What a dump's hex column has for one byte.
type Cell = shown(u8) | question_marks | stars

fn cells_of(dump: Str) -> List<Cell> {
  var cells = List<Cell>()
  for line in dump.lines().filter(line => not line.starts_with("ch")) {
    for word in line[9..57].words() {
      cells.push(match word {
        "??" => :question_marks
        "**" => :stars
        else => :shown(u8(word.parse_digits(16) else panic("a cell is a mask or hex")))
      })
    }
  }

  cells
}

fn masked(byte: Byte) -> Cell {
  match byte.kind {
    :ordinary => :shown(byte.value)
    :unvetted => :question_marks
    :secret => :stars
  }
}

// ZIP's CRC-32, a bit at a time.
fn plain_crc32(values: [u8]) -> u32 {
  var register: u32 = 0xffff_ffff
  for value in values {
    register ^= u32(value)
    for _ in 0..8 {
      register = if register % 2 == 1 { (register >> 1) ^ 0xedb8_8320 } else { register >> 1 }
    }
  }

  ~register
}

// What the first line of a chain's dump has after its label.
fn summary(bytes: [Byte]) -> Text {
  size = bytes.size.with_noun("byte", "bytes")
  if bytes.any(byte => byte.is_protected()) { return size }
  "{size}, crc32 {plain_crc32(bytes.map(byte => byte.value)).hex(8)}"
}

// Each chain reads as it should. Its dump masks exactly its protected bytes, and has a checksum if
// there are none.
fn Pair.check_chains(self) {
  for index, chain in @chains {
    bytes = @model.chains[index].map(id => @model.bytes[id])
    var values = List<u8>()
    @pool.expose(chain, 0, chain.size, part => values.extend(part))
    expect values == bytes.map(byte => byte.value)
    dump = @pool.dump(chain)
    expect cells_of(dump) == bytes.map(masked)
    expect dump.lines()[0].ends_with("), {summary(bytes)}")
    if values.last() is some(last) { expect @pool.find(chain, last) == values.find(last) }
  }
}

// The audit's views make up exactly the live chains. Returns the id of the byte at each address
// that they cover.
fn Pair.check_audit(self) -> Map<Int, Size> {
  audit = @pool.audit()
  expect audit.chains == @chains.size and audit.wiped_bytes == @model.wiped_bytes()
  expect audit.views.sum(view => Int(view.size)) == @model.chains.flatten().size
  expect audit.secret_views()
    == audit.views.filter(view => view.secret_bytes + view.unvetted_bytes > 0)
  var addresses = Map<Int, Size>()
  for index, chain in @chains {
    var offset = 0
    dump = @pool.dump(chain)
    for view in audit.views.filter(view => dump.starts_with("chain {view.chain} ({view.label})")) {
      expect view.offset == offset and view.size > 0
      ids = @model.chains[index][offset..offset + view.size]
      expect view.secret_bytes == ids.count(id => @model.bytes[id].kind == :secret)
      expect view.unvetted_bytes == ids.count(id => @model.bytes[id].kind == :unvetted)
      for at, id in ids {
        address = view.chunk * @pool.chunk_size() + view.chunk_offset + at
        expect addresses.get_or_insert(address, id) == id
      }

      offset += view.size
    }

    expect offset == chain.size
  }

  expect addresses.size == @model.held().size
  addresses
}

// The memory masks just the protected bytes that a view covers, and is zero where one was let go.
fn Pair.check_memory(self, before: Map<Int, Size>, after: Map<Int, Size>) {
  memory = cells_of(@pool.dump_memory())
  for address, cell in memory {
    if after.get(address) is some(id) {
      expect cell == masked(@model.bytes[id])
    } else if before.get(address) is some(id) and @model.bytes[id].is_protected() {
      expect cell == :shown(0)
    } else {
      expect cell is :shown(_)
    }
  }
}

fn run(chunk_size: Size, steps: [Step]) { run_from(Pair { pool: Pool.new(chunk_size) }, steps) }

fn run_from(take pair: Pair, steps: [Step]) {
  var before = pair.check_audit()
  var done = 0
  while done < steps.size or not pair.chains.is_empty() {
    pair.apply(steps.get(done) else Step.release(0))
    done += 1
    pair.check_chains()
    after = pair.check_audit()
    pair.check_memory(before, after)
    before = after
  }

  (take pair.chains).drop_empty()
}

test "a pool agrees with the model" (steps: List<Step>) { run(each(1, 3, 8, 64), steps) }

// Generated lists are short, so this one goes on long enough for views to pile up and for chunks to
// be reused many times.
test "a pool agrees with the model over a long run" (seed: u64) {
  var rng = random.new(seed)
  run(each(5, 32), List.filled_by(120, _ => random_step(edit rng)))
}

// A call takes another way through a chunk that's crowded with views. So this starts with two
// interleaved chains, and a third that's joined from their slices, which overlap in no order.
test "a pool agrees with the model when its chunks are crowded" (seed: u64) {
  var rng = random.new(seed), pair = Pair { pool: Pool.new(each(100, 600)) }
  pair.apply(:new_chain)
  pair.apply(:new_chain)
  for turn in 0..500 {
    kind = if rng.below(3) > 0 { Kind.unvetted } else { Kind.all[rng.below(3)] }
    pair.append(turn % 2, 1, kind)
  }

  for _ in 0..100 {
    from = u8(rng.below(246))
    pair.apply(:slice(u8(rng.below(2)), from, from + u8(rng.below(5))))
    pair.apply(:join(2, 3))
  }

  run_from(pair, List.filled_by(8, _ => random_step(edit rng)))
}

fn random_step(edit rng: random.Rng) -> Step {
  (a, b, c) = (u8(rng.below(256)), u8(rng.below(256)), u8(rng.below(256)))
  kind = Kind.all[rng.below(3)]
  match rng.below(17) {
    0..=2 => :append(a, b, kind)
    3 => :receive(a, b, c, u8(rng.below(256)), kind)
    4 => :failed_receive(a, b, c, kind)
    5 => :mark(a, b, c)
    6 | 7 => :slice(a, b, c)
    8 => :duplicate(a, b, c)
    9 => :split(a, b)
    10 | 11 => :join(a, b)
    12 => :drop_front(a, b)
    13 => :truncate(a, b)
    14 => :compact(a)
    15 => :vet(a, b, c)
    else => :release(a)
  }
}
