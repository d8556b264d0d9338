// Decides whether `each` has to be refused for the stroke indexes, and says why.
//
// With two lists, the strokes between two players may be uneven, which breaks rule 3 in NOTES.md. A
// lower playing handicap may even get more strokes on a hole, which breaks rule 5.
import ./matches { Competitor, Entry, Format, TeeChoice, follows_handicaps, is_even }
import ./strokes

// On `hole`, `favored` would be too well off against `other`. Holes are counted from 0.
pub data Refusal { favored: Entry, other: Entry, hole: Size, reason: Reason }

pub type Reason =
  | against_handicaps         // There `favored` gets more strokes, off a lower playing handicap.
  | uneven(worse_hole: Size)  // There `favored` is two strokes better off than on `worse_hole`.

pub fn Refusal.message(self) -> Text {
  name = @favored.player.name
  other_name = @other.player.name
  match @reason {
    :against_handicaps => "With each, {name} would get more strokes than {other_name} "
      + "on hole {@hole + 1}, off a lower handicap. Name one tee."
    :uneven(worse_hole) => "With each, {name} would be two strokes better off against {other_name} "
      + "on hole {@hole + 1} than on hole {worse_hole + 1}. Name one tee."
  }
}

// Returns none if the match can be played by these stroke indexes.
pub fn find(format: Format, competitors: [Competitor], source: TeeChoice) -> Refusal? {
  require competitors.size == format.player_count

  claim if source is :one_tee(_) { result is none }
  claim (result is none) == is_even(matches.allocate(format, competitors, source))
  claim if result is none {
    follows_handicaps(matches.allocate(format, competitors, source))
  }

  if source is :one_tee(_) { return none }
  entries = matches.allocate(format, competitors, source)
  proof if is_even(entries) { even_follows_handicaps(entries) }

  // Where both rules would be broken, the handicaps are the plainer reason.
  find_against_handicaps(entries) else find_uneven(entries)
}

// Returns the first hole on which a lower playing handicap has more strokes, as when that hole has
// index 3 for a player who receives 3, and 9 for a player who receives 4.
fn find_against_handicaps(entries: [Entry]) -> Refusal? {
  require entries.all(entry => entry.strokes.size == strokes.holes)

  claim (result is none) == follows_handicaps(entries)
  claim if result is some(found) {
    found.reason is :against_handicaps
      and entries.has(found.favored)
      and entries.has(found.other)
      and found.favored.playing_handicap < found.other.playing_handicap
      and found.favored.strokes[found.hole] > found.other.strokes[found.hole]
  }

  for hole in 0..strokes.holes {
    for at, favored in entries {
      invariant every a in entries[..at], b in entries {
        if a.playing_handicap < b.playing_handicap { a.strokes[hole] <= b.strokes[hole] }
      }

      for other in entries {
        if favored.playing_handicap < other.playing_handicap
            and favored.strokes[hole] > other.strokes[hole] {
          return Refusal { favored, other, hole, reason: :against_handicaps }
        }
      }
    }
  }

  none
}

// Returns the first two players between whom the strokes are uneven.
fn find_uneven(entries: [Entry]) -> Refusal? {
  require entries.all(entry => entry.strokes.size == strokes.holes)

  claim (result is none) == is_even(entries)
  claim if result is some(found) {
    found.reason is :uneven(worse_hole)
      and entries.has(found.favored)
      and entries.has(found.other)
      and found.favored.strokes[found.hole] - found.other.strokes[found.hole]
        >= found.favored.strokes[worse_hole] - found.other.strokes[worse_hole] + 2
  }

  for at, favored in entries {
    for other in entries[..at] {
      gaps = List.filled_by(strokes.holes, hole => favored.strokes[hole] - other.strokes[hole])
      best_hole = gaps.find_max_by(gap => gap) else panic("a card has holes")
      worst_hole = gaps.find_min_by(gap => gap) else panic("a card has holes")
      if gaps[best_hole] - gaps[worst_hole] > 1 {
        return Refusal { favored, other, hole: best_hole, reason: :uneven(worst_hole) }
      }
    }
  }

  none
}

// If the strokes are even, a player who has more on one hole has at least as many on all, and so
// can't have the lower playing handicap.
proof fn even_follows_handicaps(entries: [Entry]) {
  require is_even(entries)
  require every a in entries, b in entries {
    a.strokes.sum() - b.strokes.sum() == a.playing_handicap - b.playing_handicap
  }

  claim follows_handicaps(entries)
}
