// The scenes' tokens, in a form that can price and make a change to a few bytes without looking at
// the rest of their scene.
import ./codebook { Codebook }
import ./dominators { Tree }
import ./plan { Block, Reference }
import ./spots { Spot }
import ./totals { Totals }

// What the draft says about a byte that's written out by itself.
const uncovered = u32.max_value()

data Priced { reference: Reference, bits: Int }

data Page { text: List<u8>, level: Int, covers: List<u32>, prices: Totals }

// A page's `covers` has the index in `copies` of the reference that covers each byte. Its `prices`
// have each token's bits, at the token's first byte.
pub type Draft { codebook: read Codebook, pages: List<Page>, copies: List<Priced> }

pub fn Draft.of(blocks: [Block], tree: Tree, codebook: Codebook) -> Draft {
  from codebook

  var draft = Draft { codebook, pages: [], copies: [] }
  for scene, block in blocks {
    text = block.text().bytes
    covers = List.filled(text.size, uncovered)
    prices = Totals.new(text.size)
    draft.pages.push(Page { text, level: tree.levels[scene], covers, prices })
    for reference in block.text().references { draft.place(scene, reference) }
    draft.add_prices(Spot { scene, start: 0, end: text.size }, 1)
  }

  draft
}

fn Draft.place(edit self, scene: Int, reference: Reference) {
  edit page = @pages[scene]
  page.covers[reference.at..reference.end()].fill(u32(@copies.size))
  @copies.push(Priced { reference, bits: @codebook.reference_bits(reference, page.level) })
}

// The spot can't cut through a token. `times` is -1 to take the prices away again.
fn Draft.add_prices(edit self, spot: Spot, times: Int) {
  var at = spot.start
  while at < spot.end {
    token = @token_at(spot.scene, at)
    bits = @walk(token, _ => {})
    @pages[spot.scene].prices.add(at, times * bits)
    at = token.end
  }
}

pub fn Draft.bytes(self, spot: Spot) -> [u8] { @pages[spot.scene].text[spot.start..spot.end] }

// The spot, widened so that it cuts through no token.
pub fn Draft.widened(self, spot: Spot) -> Spot {
  covers = @pages[spot.scene].covers
  first = covers[spot.start]
  last = covers[spot.end - 1]
  Spot {
    scene: spot.scene,
    start: if first == uncovered { spot.start } else { @copies[first].reference.at },
    end: if last == uncovered { spot.end } else { @copies[last].reference.end() },
  }
}

fn Draft.token_at(self, scene: Int, at: Int) -> Spot {
  @widened(Spot { scene, start: at, end: at + 1 })
}

// Passes on the references that write the spot, and returns what the whole spot costs. One that
// crosses an edge is cut short there, or left out if plain bytes would then be cheaper.
inline fn Draft.walk(self, spot: Spot, visit: fn(Reference)) -> Int {
  page = @pages[spot.scene]
  var bits = 0, at = spot.start
  while at < spot.end {
    if page.covers[at] == uncovered {
      bits += @codebook.literal_bits(page.text[at..at + 1])
      at += 1
      continue
    }

    uncut = @copies[page.covers[at]]
    reference = uncut.reference.within(at, spot.end)
    if reference.length == uncut.reference.length {
      bits += uncut.bits
      visit(reference)
    } else if @codebook.bits_if_it_pays(reference, page.text, page.level) is some(cut_bits) {
      bits += cut_bits
      visit(reference)
    } else {
      bits += @codebook.literal_bits(page.text[at..reference.end()])
    }

    at = reference.end()
  }

  bits
}

// What `walk` returns, from just the tokens at the two edges. The lifter limits how many spots it
// prices, and relies on a long one taking hardly longer than a short one.
pub fn Draft.bits(self, spot: Spot) -> Int {
  if spot.start == spot.end { return 0 }
  start = min(@token_at(spot.scene, spot.start).end, spot.end)
  end = max(@token_at(spot.scene, spot.end - 1).start, start)
  @walk(Spot { ..spot, end: start }, _ => {})
    + @pages[spot.scene].prices.between(start, end)
    + @walk(Spot { ..spot, start: end }, _ => {})
}

pub fn Draft.references(self, spot: Spot) -> List<Reference> {
  var references = List<Reference>()
  _ = @walk(spot, reference => references.push(reference))
  references
}

// How many bits `replace` frees at this spot, before the new reference is paid for.
pub fn Draft.bits_freed(self, spot: Spot) -> Int {
  wide = @widened(spot)
  @bits(wide) - @bits(Spot { ..wide, end: spot.start }) - @bits(Spot { ..wide, start: spot.end })
}

// Writes some bytes of a scene by this reference, in place of the tokens that are there.
pub fn Draft.replace(edit self, scene: Int, reference: Reference) {
  wide = @widened(Spot { scene, start: reference.at, end: reference.end() })
  before = @references(Spot { ..wide, end: reference.at })
  after = @references(Spot { ..wide, start: reference.end() })
  @add_prices(wide, -1)
  @pages[scene].covers[wide.start..wide.end].fill(uncovered)
  for remnant in before + after { @place(scene, remnant) }
  @place(scene, reference)
  @add_prices(wide, 1)
}

pub fn Draft.save_to(self, edit blocks: [Block]) {
  for scene, edit block in blocks {
    block.text().references = @references(Spot { scene, start: 0, end: @pages[scene].text.size })
  }
}
