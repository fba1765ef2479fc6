// How sure the quality lead needs to be, and how the heads' luck adds up.
import ./measures { Share }

// `k` is in thousandths. It's how many standard errors of luck are allowed for.
pub table Sureness | title: Str   | k: Int {
  best_guess       | "Best guess" | 0
  ninety           | "90%"        | 1282
  ninety_five      | "95%"        | 1645
}

// One head's share of cans beyond a limit: as its samples suggest, and if they were lucky.
pub data Estimate { best: Share, cautious: Share }

pub fn Estimate.rise(self) -> Int { @cautious - @best }

// Whether the heads' average share, plus √(sum of rises²) ÷ heads, is at most `allowed`. It's said
// in totals and squares, so there's nothing to round.
pub spec fn is_within(heads: [Estimate], allowed: Int) -> Bool {
  room = allowed * heads.size - heads.sum(head => head.best)
  room >= 0 and squares(heads) <= room * room
}

spec fn squares(heads: [Estimate]) -> Int {
  heads.sum(head => (head.cautious - head.best) * (head.cautious - head.best))
}

// The machine's cautious share. Heads are seldom all unlucky together, so it's the squares of their
// rises that are added. Like any share, it's rounded up.
pub fn combined(heads: [Estimate]) -> Share {
  require not heads.is_empty()

  claim every allowed: Share { (result <= allowed) == is_within(heads, allowed) }

  var total: i128 = 0
  for at, head in heads {
    invariant total == squares(heads[..at])

    total += head.rise() * head.rise()
  }

  root = root_rounded_up(total)
  best = heads.sum(head => head.best)
  share = (best + root).ceil_div(heads.size)
  prove every allowed: Share { (share <= allowed) == is_within(heads, allowed) } by {
    spec room = allowed * heads.size - best
    prove (root <= room) == (room >= 0 and total <= room * room)
  }

  share
}

// A float's root is close, and the loops make it exact.
fn root_rounded_up(square: i128) -> Int {
  require square >= 0

  claim result >= 0 and square <= result * result
  claim result == 0 or (result - 1) * (result - 1) < square

  var root = F64(square).sqrt().to_int() else panic("a root is small")
  while i128(root) * root < square { root += 1 }
  while root > 0 and i128(root - 1) * (root - 1) >= square { root -= 1 }
  root
}

// By either figure, where neither has a rise below zero.
pub spec fn Estimate.is_no_worse_than(self, other: Estimate) -> Bool {
  @best <= @cautious <= other.cautious and @best <= other.best <= other.cautious
}

spec fn are_no_worse(better: [Estimate], worse: [Estimate]) -> Bool {
  better.size == worse.size and every i in 0..better.size { better[i].is_no_worse_than(worse[i]) }
}

// A head's rise can grow as both of its figures fall, but never by more than its best guess fell.
pub proof fn stays_within(better: [Estimate], worse: [Estimate], allowed: Int) {
  require are_no_worse(better, worse), is_within(worse, allowed)

  claim is_within(better, allowed)

  rises_fit(better, worse, allowed * worse.size - worse.sum(head => head.best))
}

// By induction over the heads. `room` is what the limit leaves for the worse heads' rises.
proof fn rises_fit(better: [Estimate], worse: [Estimate], room: Int) {
  require are_no_worse(better, worse), room >= 0, squares(worse) <= room * room

  spec fall = worse.sum(head => head.best) - better.sum(head => head.best)
  claim fall >= 0 and squares(better) <= squares(worse) + 2 * room * fall + fall * fall

  if better.size > 0 {
    rises_fit(better[1..], worse[1..], room)
    spec rise = better[0].cautious - better[0].best
    spec worse_rise = worse[0].cautious - worse[0].best
    spec first_fall = worse[0].best - better[0].best
    prove squares(worse[1..]) >= 0
    prove squares(worse) == worse_rise * worse_rise + squares(worse[1..])
    one_rise_fits(rise, worse_rise, first_fall, fall - first_fall, room)
  }
}

proof fn one_rise_fits(rise: Int, worse_rise: Int, fall: Int, rest: Int, room: Int) {
  require 0 <= rise <= worse_rise + fall, fall >= 0, rest >= 0
  require room >= 0, worse_rise * worse_rise <= room * room

  claim rise * rise + 2 * room * rest + rest * rest
    <= worse_rise * worse_rise + 2 * room * (fall + rest) + (fall + rest) * (fall + rest)
}
