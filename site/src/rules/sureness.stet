// How sure the quality lead needs to be, and how the heads' luck adds up.
import ./measures { Share }

// `k` is in thousandths. It's how many standard errors of luck are allowed for.
pub table Sureness | title: Str   | k: Int {
  best_guess       | "Best guess" | 0
  ninety           | "90%"        | 1282
  ninety_five      | "95%"        | 1645
}

// One head's share of cans beyond a limit: as its samples suggest, and if they were lucky.
pub data Estimate { best: Share, cautious: Share }

pub fn Estimate.rise(self) -> Int { @cautious - @best }

// The machine's cautious share. Heads are seldom all unlucky together, so it's the squares of their
// rises that are added. Like any share, it's rounded up.
pub fn combined(heads: [Estimate]) -> Share {
  require not heads.is_empty()

  var squares: i128 = 0
  for head in heads { squares += head.rise() * head.rise() }
  (heads.sum(head => head.best) + root_rounded_up(squares)).ceil_div(heads.size)
}

// A float's root is close, and the loops make it exact.
fn root_rounded_up(square: i128) -> Int {
  require square >= 0

  var root = F64(square).sqrt().to_int() else panic("a root is small")
  while i128(root) * root < square { root += 1 }
  while root > 0 and i128(root - 1) * (root - 1) >= square { root -= 1 }
  root
}
