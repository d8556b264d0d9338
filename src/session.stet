// The conversation with the secretary: one match after another, each ending with its card.
import io
import ./ask
import ./card
import ./courses { Course }
import ./handicap { Index }
import ./matches { Format, Player }
import ./names

pub fn run(courses: [Course]) {
  while ask_format() is some(format) {
    var players = List<Player>()
    for _ in 0..format.player_count {
      name = ask_name(players)
      index = ask_index(name)
      players.push(Player { name, index })
    }

    course = courses[ask.pick("Course", courses.map(each => each.name))]
    tee = course.tees[ask.pick("Tee at {course.name}", course.tees.map(each => each.name))]
    io.write_stdout("\n{card.render(format, course.name, tee, players)}\n")
  }
}

// Returns none when the secretary has no more matches.
fn ask_format() -> Format? {
  choices: List<Text> = Format.all.map(format => "{format.name}") + ["quit"]
  loop {
    typed = ask.line("Match (singles, fourball or quit)", choices) catch ask.Stop(:input_ended) {
      return none
    }

    if typed.is_blank() { continue }
    if ask.resolve(typed, choices) is some(at) { return Format.from_name(choices[at]) }
  }
}

fn ask_name(entered: [Player]) -> Text {
  loop {
    name = names.read(ask.line("Player {entered.size + 1}", [])) else {
      ask.refuse("A player needs a printable name.")
      continue
    }

    if not entered.any(player => names.are_same(player.name, name)) { return name }
    ask.refuse("{name} is already in this match. Add an initial to tell two players apart.")
  }
}

fn ask_index(name: Str) -> Index {
  loop {
    typed = ask.line("Handicap index for {name}", [])
    if handicap.read_index(typed.trim()) is some(index) { return index }
    ask.refuse("Write an index like 12.4, up to 54.0, or like +2.3 for a plus handicap.")
  }
}
