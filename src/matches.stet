// Works out what each player in a match receives or gives back.
import ./courses { Tee }
import ./handicap { Handicap, Index, Par, Percent }
import ./strokes { StrokeIndexes }

// The allowances are those that the World Handicap System recommends for match play.
pub table Format | title: Str | player_count: Int | allowance: Percent {
  singles        | "Singles"  | 2                 | 100
  fourball       | "Fourball" | 4                 | 90
}

pub data Player { name: Text, index: Index }

// A player, once their tee has been picked.
pub data Competitor { player: Player, tee: Tee }

// One tee for the whole match, or each player's own. That's chosen for where the players play from,
// and again for the source of their stroke indexes.
pub type TeeChoice = one_tee(Tee) | each_tee

fn TeeChoice.list_for(self, own: Tee) -> read StrokeIndexes {
  if self is :one_tee(tee) { tee.stroke_indexes } else { own.stroke_indexes }
}

// One player's part of the card. `strokes` has a number for each hole, negative if it's given back.
pub data Entry {
  player: Player,
  tee: Tee,
  course_handicap: Handicap,
  for_par: Int,
  playing_handicap: Handicap,
  strokes: List<Int>,
}

// Returns each tee that somebody plays, once, in the order first picked.
pub fn tees_in_play(competitors: [Competitor]) -> List<Tee> {
  claim every competitor in competitors { result.has(competitor.tee) }
  claim every tee in result { competitors.any(each => each.tee == tee) }

  var tees = List<Tee>()
  for competitor in competitors { tees.push_unique(competitor.tee) }
  tees
}

fn lowest_par(competitors: [Competitor]) -> Par {
  competitors.map(each => each.tee.difficulty.par).min() else panic("a match has players")
}

fn Competitor.course_handicap(self) -> Handicap {
  handicap.course_handicap(@player.index, @tee.difficulty)
}

fn Competitor.for_par(self, base_par: Par) -> Int { @tee.difficulty.par - base_par }

// The strokes for par are added after the allowance, so that it doesn't reduce them.
fn Competitor.playing_handicap(self, allowance: Percent, base_par: Par) -> Handicap {
  require base_par <= @tee.difficulty.par

  handicap.playing_handicap(@course_handicap(), allowance) + @for_par(base_par)
}

// Returns the handicap that plays without strokes. That's the lowest, unless it's a plus handicap,
// which has to give strokes back: then it's scratch, or if everyone is plus, the nearest to it.
fn baseline(handicaps: [Handicap]) -> Handicap {
  claim if handicaps.all(each => each >= 0) {
    handicaps.has(result) and handicaps.all(each => each >= result)
  } else if handicaps.all(each => each < 0) {
    handicaps.has(result) and handicaps.all(each => each <= result)
  } else {
    result == 0
  }

  lowest = handicaps.min() else panic("a match has players")
  highest = handicaps.max() else panic("a match has players")
  if lowest >= 0 { lowest } else { min(highest, 0) }
}

spec fn share_a_list(source: TeeChoice, a: Entry, b: Entry) -> Bool {
  source is :one_tee(_) or a.tee.stroke_indexes == b.tee.stroke_indexes
}

// Rule 5 of NOTES.md: whether no playing handicap has more strokes on any hole than a higher one
// does.
pub spec fn follows_handicaps(entries: [Entry]) -> Bool {
  every a in entries, b in entries, hole in 0..18 {
    if a.playing_handicap < b.playing_handicap {
      a.strokes.size == 18 and b.strokes.size == 18 and a.strokes[hole] <= b.strokes[hole]
    }
  }
}

// Rule 3 of NOTES.md: whether the strokes between any two players, counting those given back,
// differ by at most one from hole to hole.
pub spec fn is_even(entries: [Entry]) -> Bool {
  every a in entries, b in entries, x in 0..18, y in 0..18 {
    a.strokes.size == 18
      and b.strokes.size == 18
      and (a.strokes[x] - b.strokes[x]) - (a.strokes[y] - b.strokes[y]) <= 1
  }
}

// Returns an entry for each player, in the same order.
//
// The claims are grouped under rules 1 to 5 of NOTES.md. With `each`, two players may not share a
// list, and then rules 3 and 5 can fail between them. So the claims that `share_a_list` limits are
// completed in session.stet, which refuses such a match and claims both rules of every card.
pub fn allocate(format: Format, competitors: [Competitor], source: TeeChoice) -> List<Entry> {
  require competitors.size == format.player_count

  // No player or tee is so extreme that the match can't be worked out.
  claim never panics

  // Rule 1: each player's handicaps come from their index, their own tee and the allowance.
  claim result.size == competitors.size
  claim every at, entry in result {
    entry.player == competitors[at].player
      and entry.tee == competitors[at].tee
      and entry.course_handicap
        == handicap.course_handicap(entry.player.index, entry.tee.difficulty)
      and entry.playing_handicap
        == handicap.playing_handicap(entry.course_handicap, format.allowance) + entry.for_par
      and entry.strokes.size == 18
  }

  // The strokes for par make up the whole difference in par, and the lowest par in play gets none.
  claim every a in result, b in result {
    a.for_par - b.for_par == a.tee.difficulty.par - b.tee.difficulty.par
  }

  claim result.all(entry => entry.for_par >= 0) and result.any(entry => entry.for_par == 0)

  // Rule 2: the strokes between any two players add up to the difference in their playing
  // handicaps.
  claim every a in result, b in result {
    a.strokes.sum() - b.strokes.sum() == a.playing_handicap - b.playing_handicap
  }

  // Without a plus handicap in the match, the lowest player gets no strokes.
  claim if result.all(entry => entry.playing_handicap >= 0) {
    result.any(entry => entry.strokes.sum() == 0)
  }

  // If only some are plus, the match is played off scratch: a +2 gives back two, a 5 gets five.
  claim every plus in result, other in result, entry in result {
    if plus.playing_handicap < 0 <= other.playing_handicap {
      entry.strokes.sum() == entry.playing_handicap
    }
  }

  // If everyone is plus, it's played off the one nearest scratch.
  claim every entry in result {
    if result.all(other => other.playing_handicap <= entry.playing_handicap < 0) {
      entry.strokes.sum() == 0
    }
  }

  // Nobody receives or gives back more than their own playing handicap.
  claim every entry in result { entry.strokes.sum().abs() <= entry.playing_handicap.abs() }

  // Rule 3: no hole gets more than one stroke more than another, on a player's row or between two
  // players who go by the same list.
  claim every entry in result, x in entry.strokes, y in entry.strokes { x - y <= 1 }
  claim every a in result, b in result, x in 0..18, y in 0..18 {
    if share_a_list(source, a, b) {
      (a.strokes[x] - b.strokes[x]) - (a.strokes[y] - b.strokes[y]) <= 1
    }
  }

  // Rule 4: a harder hole receives a stroke sooner than an easier one, and gives one back later.
  claim every entry in result, x in 0..18, y in 0..18 {
    if source is :one_tee(tee) and tee.stroke_indexes.by_hole[x] < tee.stroke_indexes.by_hole[y] {
      entry.strokes[x] >= entry.strokes[y]
    }
  }

  // With each tee's stroke indexes, it's the player's own tee that says which hole is harder.
  claim every entry in result, x in 0..18, y in 0..18 {
    if source is :each_tee
        and entry.tee.stroke_indexes.by_hole[x] < entry.tee.stroke_indexes.by_hole[y] {
      entry.strokes[x] >= entry.strokes[y]
    }
  }

  // Only a plus handicap gives strokes back, and it never receives any.
  claim every entry in result, on_hole in entry.strokes {
    if entry.playing_handicap < 0 { on_hole <= 0 } else { on_hole >= 0 }
  }

  // Rule 5: on no hole does a better player get a stroke from a worse one who goes by the same
  // list.
  claim every a in result, b in result, hole in 0..18 {
    if share_a_list(source, a, b) and a.playing_handicap <= b.playing_handicap {
      a.strokes[hole] <= b.strokes[hole]
    }
  }

  // In singles that holds whatever the lists, since the two never both receive or both give back.
  claim if format is :singles or source is :one_tee(_) { follows_handicaps(result) }

  // Indexes only compare on one tee.
  claim every a in result, b in result, hole in 0..18 {
    if a.tee == b.tee and a.player.index <= b.player.index { a.strokes[hole] <= b.strokes[hole] }
  }

  count = competitors.size
  base_par = lowest_par(competitors)
  playing = competitors.map(each => each.playing_handicap(format.allowance, base_par))
  base = baseline(playing)

  // Saying this first keeps the proof about better players quick.
  prove every a in 0..count, b in 0..count {
    if competitors[a].tee == competitors[b].tee
        and competitors[a].player.index <= competitors[b].player.index {
      playing[a] <= playing[b]
    }
  }

  prove every each in playing {
    if each < 0 { each <= base } else { each >= base }
  }

  entries = List.filled_by(count, at => Entry {
    player: competitors[at].player,
    tee: competitors[at].tee,
    course_handicap: competitors[at].course_handicap(),
    for_par: competitors[at].for_par(base_par),
    playing_handicap: playing[at],
    strokes: source.list_for(competitors[at].tee).allocate(playing[at] - base),
  })

  // Without this, the claim about the gap between two players takes a long search.
  prove every a in 0..count, b in 0..count, x in 0..18, y in 0..18 {
    if share_a_list(source, entries[a], entries[b]) {
      (entries[a].strokes[x] - entries[b].strokes[x])
          - (entries[a].strokes[y] - entries[b].strokes[y])
        <= 1
    }
  } by {
    strokes.gap_is_even(source.list_for(competitors[a].tee), playing[a] - base, playing[b] - base)
  }

  entries
}

// Rule 10: whichever list is used, a player has the same playing handicap and the same total of
// strokes.
pub proof fn totals_ignore_the_source(
  format: Format,
  competitors: [Competitor],
  one: TeeChoice,
  other: TeeChoice,
) {
  require competitors.size == format.player_count

  claim every at in 0..competitors.size {
    allocate(format, competitors, one)[at].playing_handicap
        == allocate(format, competitors, other)[at].playing_handicap
      and allocate(format, competitors, one)[at].strokes.sum()
        == allocate(format, competitors, other)[at].strokes.sum()
  }
}

// Rule 8: the order in which the players were entered never changes anyone's strokes.
pub proof fn entry_order_is_ignored(
  format: Format,
  one_way: [Competitor],
  other_way: [Competitor],
  source: TeeChoice,
) {
  require one_way.size == format.player_count, other_way.size == format.player_count
  require is_permutation(one_way, other_way)

  claim every a in 0..one_way.size, b in 0..other_way.size {
    if one_way[a] == other_way[b] {
      allocate(format, one_way, source)[a].strokes == allocate(format, other_way, source)[b].strokes
    }
  }

  // Both orders have the same lowest par, so the same playing handicaps and the same baseline.
  base_par = lowest_par(one_way)
  prove lowest_par(other_way) == base_par
  one = one_way.map(each => each.playing_handicap(format.allowance, base_par))
  other = other_way.map(each => each.playing_handicap(format.allowance, base_par))
  permutation_map(one_way, other_way, each => each.playing_handicap(format.allowance, base_par))
  permutation_has_same_items(one, other)
  prove baseline(one) == baseline(other)

  // A player's strokes depend on the others only through that baseline.
  ones = allocate(format, one_way, source)
  others = allocate(format, other_way, source)
  prove every at in 0..ones.size {
    ones[at].strokes == source.list_for(one_way[at].tee).allocate(one[at] - baseline(one))
  }

  prove every at in 0..others.size {
    others[at].strokes == source.list_for(other_way[at].tee).allocate(other[at] - baseline(other))
  }
}
