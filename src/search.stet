// Looks for the best stacks that some rings and shims can make. It builds chains of rings outward
// from the telescope, and skips those that no ending could bring onto the shortlist, or that only
// rearrange another. Each is ranked as if it had its best shims, which only the winners are given.
import ../share/rings { Millimeters, Tag }
import ../share/stacks {
  are_twins, has_no_repeats, is_as_promised, is_chain, length_of, loaners_in, max_rings, Need,
  Piece, Preference, Stack,
}
import ../share/threads { Thread }
import ./endings { Endings, longest_ending }
import ./joints { Joints }
import ./ranks { Rank, rank, shortlist_size, unranked }
import ./shim_box { ShimBox }
import ./shim_ranks { ShimRanks }
import ./shimming { best_stack, can_be_shimmed, has_joints, is_among, joins_the_ends }

// Returns the best stacks first, and each choice of rings only once. Of several identical rings or
// shims, it uses those that come first in `usable`.
pub fn best_stacks(
  need: Need,
  usable: [Piece],
  preference: Preference,
  fitted: [Piece] = [],
) -> List<Stack> {
  proved require has_no_repeats(usable)
  claim every stack in result { stack.need == need and is_as_promised(need, stack.pieces) }
  claim every stack in result {
    every piece in stack.pieces { is_among(piece, usable) }
  }

  (candidates, box) = (candidates_from(usable), ShimBox(usable))
  shim_ranks = ShimRanks(box, preference, need.tolerance)
  endings = Endings(candidates.map(it => copy it.piece), need.camera, shim_ranks)
  var search = Search { need, preference, candidates, endings, shim_ranks }
  search.extend([], search.shim_ranks.with_joint(Joints([]), need.camera.size))
  prove every finalist in search.shortlist {
    every ring in finalist.rings { is_among(ring, usable) }
  }

  search.shortlist.map(it => best_stack(need, it.rings, box, preference, fitted))
}

// A ring, one way round. `twin` is the identical ring before it, if there is one.
data Candidate { piece: Piece, twin: Tag? }

// The rings among the pieces. They go longest first, which is also the order of spacers in a stack.
// So by the time that a chain could only be finished by rearranging it, that stack has been
// considered.
fn candidates_from(usable: [Piece]) -> List<Candidate> {
  claim every candidate in result {
    is_among(candidate.piece, usable) and not candidate.piece.ring.is_shim
  }

  var candidates = List<Candidate>()
  for i, piece in usable {
    if piece.ring.is_shim { continue }
    twin = usable[..i].last_where(earlier => are_twins(earlier, piece))?.tag
    candidates.push(Candidate { piece: Piece { ..piece, is_reversed: false }, twin })
    if piece.ring.end_a != piece.ring.end_b {
      candidates.push(Candidate { piece: Piece { ..piece, is_reversed: true }, twin })
    }
  }

  candidates.sort_by(candidate => -candidate.piece.ring.length)
  candidates
}

// However these rings are arranged, their joints have the same sizes and so take the same shims.
data Finalist { rings: List<Piece>, rank: Rank }

type Search {
  need: Need,
  preference: Preference,
  candidates: List<Candidate>,
  endings: Endings,
  shim_ranks: ShimRanks,
  shortlist: List<Finalist> = [],
}
  claim every candidate in @candidates { not candidate.piece.ring.is_shim }
  claim @shim_ranks.tolerance == @need.tolerance
  claim every finalist in @shortlist {
    are_candidates(finalist.rings, @candidates) and finalist.rank < unranked
  }

  // The search settles only on rings that meet the need, with some shims that have room on them.
  claim every finalist in @shortlist {
    joins_the_ends(@need, finalist.rings) and can_be_shimmed(@need, finalist.rings, @shim_ranks.box)
  }

spec fn are_candidates(pieces: [Piece], candidates: [Candidate]) -> Bool {
  every piece in pieces {
    any candidate in candidates { candidate.piece == piece }
  }
}

spec fn Search.is_same_search(self, was: Search) -> Bool {
  @need == was.need
    and @candidates == was.candidates
    and identical(@shim_ranks.box, was.shim_ranks.box)
}

// Tries each ring that can follow `chain`, and then each that can follow that. `others` are the
// camera's joint and those before the chain's open end.
fn Search.extend(edit self, chain: [Piece], others: Joints) {
  proved require is_chain(@need.telescope, chain) and are_candidates(chain, @candidates)
  proved require has_joints(@need, chain, others)
  claim @is_same_search(old self)
  decreases max_rings - chain.size

  if chain.size >= max_rings { return }
  open_thread = chain.last()?.camera_side() else @need.telescope
  gap = @need.distance - length_of(chain)
  joints = @shim_ranks.with_joint(others, open_thread.size)
  if not @is_promising(chain, joints, open_thread, gap) { return }

  shims = @shim_ranks.table(joints)  // These are for a stack that the next ring completes.
  is_last = chain.size + 1 == max_rings
  shortest: Millimeters = if is_last { gap - shims.thickest - @need.tolerance } else { 0 }
  start = @candidates.partition_point(it => it.piece.ring.length > gap + @need.tolerance)
  for i in start..@candidates.size {
    invariant @is_same_search(old self)

    Candidate { piece, twin } = @candidates[i]
    if piece.ring.length < shortest { break }
    if not piece.telescope_side().screws_onto(open_thread) or uses(chain, piece.tag) { continue }
    if is_rearrangement(chain, piece, twin) { continue }

    reaches_camera = piece.camera_side().screws_onto(@need.camera)
    shim_rank = shims.rank_for(gap - piece.ring.length)
    longer = chain + [copy piece]
    prove has_joints(@need, longer, joints)
    if reaches_camera { @consider(longer, shim_rank) }
    @extend(longer, joints)
  }
}

// Whether more rings might make `chain` into a stack that belongs on the shortlist. `joints` are
// those that any such stack has.
fn Search.is_promising(
  edit self,
  chain: [Piece],
  joints: Joints,
  open_thread: Thread,
  gap: Millimeters,
) -> Bool {
  claim @is_same_search(old self)

  (room, so_far, to_beat) = (max_rings - chain.size, @rank_of(chain), @rank_to_beat())
  if so_far + rank(@preference, rings: 1) >= to_beat { return false }
  if room > longest_ending { return true }

  for lengths in @endings.after(open_thread) {
    ending = lengths.ending
    of_rings = so_far + rank(@preference, rings: ending.rings, loaners: ending.loaners)
    if ending.rings > room or of_rings >= to_beat { continue }
    shims = @shim_ranks.table(if ending.middle is some(size) { joints.plus(size) } else { joints })
    if of_rings + lengths.best_rank(chain, gap, shims) < to_beat { return true }
  }

  false
}

fn uses(chain: [Piece], tag: Tag) -> Bool { chain.any(piece => piece.tag == tag) }

// Identical rings can trade places, and so can neighboring spacers. So it's enough to try twins in
// the order that they're listed, and spacers from the longest to the shortest.
fn is_rearrangement(chain: [Piece], next: Piece, twin: Tag?) -> Bool {
  if twin is some(tag) and not uses(chain, tag) { return true }
  last = chain.last() else return false
  is_spacer(last) and is_spacer(next) and next.ring.length > last.ring.length
}

fn is_spacer(piece: Piece) -> Bool { piece.ring.end_a.screws_onto(piece.ring.end_b) }

// ## The shortlist

fn Search.consider(edit self, rings: [Piece], shim_rank: Rank) {
  proved require joins_the_ends(@need, rings) and are_candidates(rings, @candidates)
  proved require shim_rank == unranked or can_be_shimmed(@need, rings, @shim_ranks.box)

  new_rank = @rank_of(rings) + shim_rank
  if new_rank >= @rank_to_beat() or @shortlist.any(it => have_same_rings(it.rings, rings)) {
    return
  }

  place = @shortlist.count(it => it.rank <= new_rank)
  @shortlist.insert(place, Finalist { rings, rank: new_rank })
  @shortlist.truncate(shortlist_size)
}

fn Search.rank_to_beat(self) -> Rank { @shortlist.get(shortlist_size - 1)?.rank else unranked }

fn Search.rank_of(self, rings: [Piece]) -> Rank {
  rank(@preference, rings: rings.size, loaners: loaners_in(rings))
}

fn have_same_rings(a: [Piece], b: [Piece]) -> Bool {
  a.size == b.size
    and a.all(piece => a.count(it => are_twins(it, piece)) == b.count(it => are_twins(it, piece)))
}
