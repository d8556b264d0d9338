// The conversation with the secretary: one match after another, each ending with its card.
import ./ask
import ./card
import ./courses { Course, Tee }
import ./handicap { Index }
import ./matches { Competitor, Format, Player, TeeChoice }
import ./names
import ./next_match
import ./pick
import ./refusal
import ./terminal_access

pub fn run(courses: [Course]) {
  // A card is for the course that was last picked, for the tees that were picked at that course,
  // and for the stroke indexes that were settled for those tees.
  claim before card.render(_, course_name, competitors, source) {
    last ask_course(courses: courses) returned course
      and course.name == course_name
      and last ask_tees(course: course) returned picked
      and picked == competitors
      and last ask_stroke_index_source(competitors: competitors) returned settled
      and settled == source
  }

  // On no card does a lower playing handicap get more strokes on a hole than a higher one. This and
  // the next claim complete those of matches.allocate, for players who go by different lists.
  claim before card.render(format, _, competitors, source) {
    matches.follows_handicaps(matches.allocate(format, competitors, source))
  }

  // On every card, the strokes between any two players differ by at most one from hole to hole.
  claim before card.render(format, _, competitors, source) {
    matches.is_even(matches.allocate(format, competitors, source))
  }

  // Everyone who has been entered in this run, as they were last entered, for Tab to complete. It's
  // searched at each question, so it stays empty in a pipe, which has no Tab and may be very long.
  var known = List<Player>()
  var next = next_match.ask_first()
  while next is some(format) {
    var players = List<Player>()
    for _ in 0..format.player_count {
      name = ask_name(players, known)
      index = ask_index(name, known)
      players.push(Player { name, index })
      if terminal_access.is_typed_live() {
        known.retain(player => not names.are_same(player.name, name))
        known.push(Player { name, index })
      }
    }

    course = ask_course(courses)
    competitors = ask_tees(course, players)
    source = ask_stroke_index_source(format, competitors)
    text = card.render(format, course.name, competitors, source)
    next = next_match.print_card_and_ask("\n{text}\n")
  }
}

fn is_among(players: [Player], name: Str) -> Bool {
  players.any(player => names.are_same(player.name, name))
}

fn ask_name(entered: [Player], known: [Player]) -> Text {
  suggestions = known.map(player => player.name).filter(name => not is_among(entered, name))
  loop {
    name = names.read(ask.line("Player {entered.size + 1}", :names(suggestions))) else {
      ask.refuse("A player needs a printable name.")
      continue
    }

    if not is_among(entered, name) { return name }
    ask.refuse("{name} is already in this match. Add an initial to tell two players apart.")
  }
}

fn ask_index(name: Str, known: [Player]) -> Index {
  suggestions = known
    .filter(player => names.are_same(player.name, name))
    .map(player => handicap.index_text(player.index))
  loop {
    typed = ask.line("Handicap index for {name}", :indexes(suggestions))
    if handicap.read_index(typed.trim()) is some(index) { return index }
    ask.refuse("Write an index like 12.4, up to 54.0, or like +2.3 for a plus handicap.")
  }
}

fn ask_course(courses: [Course]) -> Course {
  claim if succeeds {
    last pick.choice(choices: courses.map(each => each.name)) returned at
      and courses.get(at) == result
  }

  courses[pick.choice("Course", courses.map(each => each.name))]
}

// Returns the players in the same order, each with their tee.
fn ask_tees(course: Course, players: [Player]) -> List<Competitor> {
  claim if succeeds { result.map(each => each.player) == players }

  // Everyone has the tee that was picked for the match, or else the one picked for them.
  claim if succeeds and course.tees.size == 1 {
    last ask_tee(tees: course.tees) returned tee and result.all(each => each.tee == tee)
  } else if succeeds {
    last ask_tee_or_each(tees: course.tees) returned choice and every competitor in result {
      match choice {
        :one_tee(tee) => competitor.tee == tee
        :each_tee => any ask_tee(question, tees) returned tee {
          question == own_tee_question(competitor.player)
            and tees == course.tees
            and tee == competitor.tee
        }
      }
    }
  }

  question = "Tee at {course.name}"
  choice: TeeChoice = if course.tees.size == 1 {
    :one_tee(ask_tee(question, course.tees))
  } else {
    ask_tee_or_each(question, course.tees)
  }

  var competitors = List<Competitor>()
  for player in players {
    tee = match choice {
      :one_tee(shared) => shared
      :each_tee => ask_tee(own_tee_question(player), course.tees)
    }

    competitors.push(Competitor { player, tee })
  }

  competitors
}

fn own_tee_question(player: Player) -> Text { "Tee for {player.name}" }

fn ask_stroke_index_source(format: Format, competitors: [Competitor]) -> TeeChoice {
  require competitors.size == format.player_count

  claim if succeeds and result is :one_tee(tee) { competitors.any(each => each.tee == tee) }

  // If there's only one list in play, nothing is asked. Otherwise it's the secretary who picks.
  claim if every a in competitors, b in competitors {
    a.tee.stroke_indexes == b.tee.stroke_indexes
  } {
    succeeds and result == :one_tee(competitors[0].tee) and ask.line never called
  } else if succeeds {
    last ask_tee_or_each(tees: matches.tees_in_play(competitors)) returned choice
      and result == choice
  }

  claim if succeeds {
    matches.follows_handicaps(matches.allocate(format, competitors, result))
      and matches.is_even(matches.allocate(format, competitors, result))
  }

  // The only answer that it turns down is "each", and only if the strokes would be uneven.
  claim every ask_tee_or_each(_, _) returned choice {
    if choice is :one_tee(_) or matches.is_even(matches.allocate(format, competitors, choice)) {
      succeeds and result == choice
    }
  }

  first = competitors[0].tee
  if competitors.all(each => each.tee.stroke_indexes == first.stroke_indexes) {
    return :one_tee(first)
  }

  tees = matches.tees_in_play(competitors)
  loop {
    source = ask_tee_or_each("Stroke indexes from", tees)
    match refusal.find(format, competitors, source) {
      none => return source
      some(found) => ask.refuse(found.message())
    }
  }
}

fn ask_tee_or_each(question: Str, tees: [Tee]) -> TeeChoice {
  claim if succeeds {
    last pick.choice_or_word(choices: tees.map(each => each.name), word: "each") returned answer
      and match answer {
        :choice(at) => result is :one_tee(tee) and tees.get(at) == tee
        :word => result is :each_tee
      }
  }

  match pick.choice_or_word("{question} (or each)", tees.map(each => each.name), "each") {
    :choice(at) => :one_tee(tees[at])
    :word => :each_tee
  }
}

fn ask_tee(question: Str, tees: [Tee]) -> Tee {
  claim if succeeds {
    last pick.choice(choices: tees.map(each => each.name)) returned at and tees.get(at) == result
  }

  tees[pick.choice(question, tees.map(each => each.name))]
}
