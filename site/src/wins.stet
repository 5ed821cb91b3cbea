// The challenges' records. A browser can't lock a saved number against another tab, so each win is
// saved under a key of its own, where no other can replace it, and a record is the least of them.
import json { Json }
import ./challenges { Challenge }

pub data Win { challenge: Challenge, tiles: Int }
Win is Json

pub fn Win.key(self) -> Text { "{@challenge.name}-{@tiles}" }

// The fewest tiles that have won.
pub fn record_of(challenge: Challenge, all: [Win]) -> Int? {
  // No win of that challenge is better, so no later one can make the record worse.
  claim every win in all {
    if win.challenge == challenge { result is some(tiles) and tiles <= win.tiles }
  }

  claim if result is some(tiles) { all.has(Win { challenge, tiles }) }

  all.filter(win => win.challenge == challenge).map(win => win.tiles).min()
}
