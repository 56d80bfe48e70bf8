// Puts the pooling of the cards into words. As in the argument, only the narrator knows where a
// step began.
import ../recipe { Part }
import ../story { margin_text }
import ../turn { Turn }
import ../words { capitalized, listed }
import ./argument { did, origin }
import ./voices { Voice, voice_of }
import ./vote { Side, contenders, leaders, sides }

// Returns none unless the cousin gives up a habit.
pub fn concession(voice: Voice) -> Text? {
  :gives_up(habit, note) = voice.stance else return none
  "We always {did(habit)}, but it says here: “{margin_text(note)}”"
}

// What a side says for itself, where the cousins differ.
pub fn plea(side: Side) -> Text {
  if side.voices.all(voice => voice.stance == :remembers) { return "We always {did(side.way)}." }
  "{if side.voices.size == 1 { "I" } else { "We" }} say {side.way.label}."
}

// Who says nothing and why, which ways can't win and which are tied. It may be empty.
pub fn standing(guests: [Turn], part: Part) -> Text {
  var sentences = List<Text>()
  silent = guests.filter(guest => voice_of(guest, part) is none)
  if not silent.is_empty() {
    names = listed(silent.map(guest => guest.cook.called))
    say = if silent.size == 1 { "says" } else { "say" }
    sentences.push("{names} covered this line, and so {say} nothing.")
  }

  running = contenders(guests, part)
  beaten = sides(guests, part).filter(side => not running.has(side))
  if not beaten.is_empty() {
    sentences.push("No note vouches for {labels(beaten).join(" or ")}.")
  }

  tied = leaders(guests, part)
  if tied.size > 1 {
    sentences.push("{capitalized(listed(labels(tied)))} are tied, with {votes(tied[0])} each.")
  }

  sentences.join(" ")
}

// How a part came to be settled.
pub fn outcome(guests: [Turn], won: Side) -> Text {
  (part, way) = (won.way.part, won.way.label)
  if sides(guests, part).size == 1 {
    names = listed(won.voices.map(voice => voice.cook.called))
    who = if won.voices.size == guests.size { "All four" } else { names }
    speak = if won.voices.size == 1 { "speaks" } else { "speak" }
    return "{who} {speak} for {way}, and that settles it."
  }

  if leaders(guests, part).size > 1 { return "They take your word, and settle on {way}." }
  rivals = contenders(guests, part).filter(side => side != won)
  if rivals.is_empty() { return "They go by the margin, and settle on {way}." }
  against = listed(rivals.map(side => in_words(side.voices.size)))
  "They settle on {way}, by {votes(won)} to {against}."
}

// What the narrator adds to a side that has won, if its way is a workaround.
pub fn origins(won: Side) -> Text? {
  if not won.way.is_workaround() { return none }
  won.sources().map(origin).join(" ")
}

fn labels(some_sides: [Side]) -> List<Text> { some_sides.map(side => side.way.label) }

fn votes(side: Side) -> Text {
  if side.voices.size == 1 { "one voice" } else { "{in_words(side.voices.size)} voices" }
}

const numbers: List<Text> = ["none", "one", "two", "three", "four"]

fn in_words(count: Size) -> Text { numbers[count] }
