// Looks for the best stacks that some rings can make. It builds chains outward from the telescope,
// and skips those that no ending could bring onto the shortlist, or that only rearrange another.
import ../share/rings { Millimeters, Tag }
import ../share/stacks {
  are_twins, is_as_promised, is_chain, length_of, loaners_in, max_rings, Need, Piece, Preference,
  Stack,
}
import ../share/threads { Thread }
import ./endings { Ending, Endings, longest_ending }
import ./ranks { Rank, rank, shortlist_size }

// Returns the best stacks first, and each choice of rings only once. Of several identical rings, it
// uses those that come first in `rings`.
pub fn best_stacks(need: Need, rings: [Piece], preference: Preference) -> List<Stack> {
  claim every stack in result { stack.need == need and is_as_promised(need, stack.pieces) }
  claim every stack in result {
    every piece in stack.pieces { is_among(piece, rings) }
  }

  candidates = candidates_from(rings)
  endings = Endings(candidates.map(it => copy it.piece), need.camera)
  var search = Search { need, preference, candidates, endings }
  search.extend([])
  search.shortlist
}

spec fn is_among(piece: Piece, rings: [Piece]) -> Bool {
  any given in rings { given.tag == piece.tag and given.ring == piece.ring }
}

// A ring, one way round. `twin` is the identical ring before it, if there is one.
data Candidate { piece: Piece, twin: Tag? }

// Longest first, which is also the order of spacers in a stack. So by the time that a chain could
// only be finished by rearranging it, that stack has been considered.
fn candidates_from(rings: [Piece]) -> List<Candidate> {
  claim every candidate in result { is_among(candidate.piece, rings) }

  var candidates = List<Candidate>()
  for i, piece in rings {
    if piece.ring.is_shim { continue }
    twin = rings[..i].last_where(earlier => are_twins(earlier, piece))?.tag
    candidates.push(Candidate { piece: Piece { ..piece, is_reversed: false }, twin })
    if piece.ring.end_a != piece.ring.end_b {
      candidates.push(Candidate { piece: Piece { ..piece, is_reversed: true }, twin })
    }
  }

  candidates.sort_by(candidate => -candidate.piece.ring.length)
  candidates
}

type Search {
  need: Need,
  preference: Preference,
  candidates: List<Candidate>,
  endings: Endings,
  shortlist: List<Stack> = [],
}
  claim every stack in @shortlist { stack.need == @need }
  claim every stack in @shortlist { are_candidates(stack.pieces, @candidates) }

spec fn are_candidates(pieces: [Piece], candidates: [Candidate]) -> Bool {
  every piece in pieces {
    any candidate in candidates { candidate.piece == piece }
  }
}

// Tries each ring that can follow `chain`, and then each that can follow that.
fn Search.extend(edit self, chain: [Piece]) {
  proved require is_chain(@need.telescope, chain) and are_candidates(chain, @candidates)
  claim @need == old @need and @candidates == old @candidates
  decreases max_rings - chain.size

  if chain.size >= max_rings { return }
  open_thread = chain.last()?.camera_side() else @need.telescope
  gap = @need.distance - length_of(chain)
  if not @is_promising(chain, open_thread, gap) { return }

  shortest: Millimeters = if chain.size + 1 == max_rings { gap - @need.tolerance } else { 0 }
  start = @candidates.partition_point(it => it.piece.ring.length > gap + @need.tolerance)
  for i in start..@candidates.size {
    Candidate { piece, twin } = @candidates[i]
    if piece.ring.length < shortest { break }
    if not piece.telescope_side().screws_onto(open_thread) or uses(chain, piece.tag) { continue }
    if is_rearrangement(chain, piece, twin) { continue }

    is_complete = piece.camera_side().screws_onto(@need.camera)
      and (piece.ring.length - gap).abs() <= @need.tolerance
    longer = chain + [copy piece]
    if is_complete { @consider(longer) }
    @extend(longer)
  }
}

// Whether more rings might make `chain` into a stack that belongs on the shortlist.
fn Search.is_promising(self, chain: [Piece], open_thread: Thread, gap: Millimeters) -> Bool {
  (room, on_loan) = (max_rings - chain.size, loaners_in(chain))
  if not @can_place(rank(@preference, rings: chain.size + 1, loaners: on_loan)) { return false }
  if room > longest_ending { return true }

  for rings in 1..=room {
    for loaners in 0..=rings {
      error = @endings.least_error(Ending { open_thread, rings, loaners }, gap) else continue
      best_rank =
        rank(@preference, rings: chain.size + rings, loaners: on_loan + loaners, error: error)
      if error <= @need.tolerance and @can_place(best_rank) { return true }
    }
  }

  false
}

fn uses(chain: [Piece], tag: Tag) -> Bool { chain.any(piece => piece.tag == tag) }

// Identical rings can trade places, and so can neighboring spacers. So it's enough to try twins in
// the order that they're listed, and spacers from the longest to the shortest.
fn is_rearrangement(chain: [Piece], next: Piece, twin: Tag?) -> Bool {
  if twin is some(tag) and not uses(chain, tag) { return true }
  last = chain.last() else return false
  is_spacer(last) and is_spacer(next) and next.ring.length > last.ring.length
}

fn is_spacer(piece: Piece) -> Bool { piece.ring.end_a.screws_onto(piece.ring.end_b) }

// ## The shortlist

fn Search.consider(edit self, pieces: [Piece]) {
  proved require is_as_promised(@need, pieces) and are_candidates(pieces, @candidates)

  new_rank = @rank_of(pieces)
  if not @can_place(new_rank) or @shortlist.any(it => have_same_rings(it.pieces, pieces)) { return }

  place = @shortlist.count(it => @rank_of(it.pieces) <= new_rank)

  // allow(slow-guard): a stack has at most four rings.
  @shortlist.insert(place, Stack { need: @need, pieces })
  @shortlist.truncate(shortlist_size)
}

fn Search.can_place(self, new_rank: Rank) -> Bool {
  worst = @shortlist.get(shortlist_size - 1) else return true
  new_rank < @rank_of(worst.pieces)
}

fn Search.rank_of(self, pieces: [Piece]) -> Rank {
  error = (length_of(pieces) - @need.distance).abs()
  rank(@preference, rings: pieces.size, loaners: loaners_in(pieces), error: error)
}

fn have_same_rings(a: [Piece], b: [Piece]) -> Bool {
  a.size == b.size
    and a.all(piece => a.count(it => are_twins(it, piece)) == b.count(it => are_twins(it, piece)))
}
