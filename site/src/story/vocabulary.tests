// The proofs cover the names in the table. These tests read the whole story for one that it lacks.
import ./beliefs { Belief, reasons }
import ./endings { Ending, epilogue }
import ./memories { Memory, recollection }
import ./motives { Motive }
import ./names { Name }
import ./places { Place }
import ./scenes

// A capital at the start of a sentence doesn't show whether its word is a name, so any that isn't
// listed here is taken for one. Add an ordinary word here, and a name to names.stet.
const ordinary_words = """
  A An Answer Any At Base Behind Boots Breath But COMING Call Closed Company Corner Counting Down
  Dust Eight Empty Equipment Everything FOR Fit Five For Forty Four Front Frost Going Good Had
  Heating Hello Her Here Hold Home Hope I If In Inside It Keep Knock Knocking Left Look Love Me
  Metal Mind Mine Most Much My Nearly Nine No Nobody Oh On One Only Open Order Our Overlook Perhaps
  Pipes Place REASON Recover Relay Rescue Rising Rows STATE She Shuttle Signpost Six Snow So Solar
  Someone Something Standing Stay Stones Stop Stores Sunrise Supply Survey Take That The Then There
  They This Three Tomorrow Tools Turn Twice Two Under View Wait Warmth Water We Where Whoever Wipe
  Work Worth YOUR You
  """

const ordinary: Set<Text> = Set.of(words_of(ordinary_words))

pub fn words_of(text: Str) -> List<Text> {
  var spaced = "", follows_small = false
  for letter in text.chars {
    // A page's text may run two elements together, as in "NewThe map".
    if follows_small and letter is 'A'..='Z' { spaced.push(' ') }
    follows_small = letter is 'a'..='z'
    is_letter = letter is 'a'..='z' | 'A'..='Z' | 'À'..='ɏ'
    spaced.push_char(if is_letter { letter } else { ' ' })
  }

  spaced.split(' ').list().filter(word => not word.is_empty()).map(word => "{word}")
}

// The table's names count in any case, since `say` would miss "ILSE" or "ilse".
pub fn names_in(text: Str) -> List<Text> {
  words_of(text).filter(
    word => (word[0] is not 'a'..='z' and not ordinary.has(word))
      or Name.all.any(name => word.equals_no_case_ascii(name.spelling))
  )
}

test names_in {
  "Marek knew which floor plate squeaks." => ["Marek"]
  "“Ilse,” I say. It was Émile's."        => ["Ilse", "Émile"]
  "Something newIlse"                     => ["Ilse"]
  "HALCYON, or halcyon"                   => ["HALCYON", "halcyon"]
  "The cell goes in with a click."        => []
}

fn whole_story() -> List<Text> {
  var texts = List<Text>()
  var lines = Ending.all.flat_map(ending => epilogue(ending, false) + epilogue(ending, true))
  for memory in Memory.all {
    texts.push("{memory.title} {memory.mention} {recollection(memory)}")
  }

  for belief in Belief.all { texts.push("{belief.title} {belief.statement}") }
  for reason in reasons { texts.push(reason.because) }
  for motive in Motive.all { texts.push(motive.answer) }
  for ending in Ending.all { texts.push("{ending.deed} {ending.title}") }
  for name in Name.all { texts.push("{name.stand_in} {name.opener}") }
  for place in Place.all {
    texts.push("{place.label} {place.shape()} {scenes.sight(place)}")
    lines += [scenes.thought(place), scenes.on_the_way(place.ledge)]
  }

  texts + lines.map(line => "{line.text} {line.otherwise}")
}

test "the names in the story are just those in the table" {
  found = Set.of(whole_story().flat_map(text => names_in(text)))
  expect found.keys().sorted() == Name.all.map(name => "{name.spelling}").sorted()
}

// Someone could be called by one of these, so each use is listed, with the word that follows it.
const could_be_names =
  "Boots Breath Dust Frost Hope Love Metal Pipes Snow Stones Sunrise Water Worth"

test "an ordinary word that could be a name isn't used as one" {
  doubtful = words_of(could_be_names)
  var uses = Set<Text>()
  for text in whole_story() {
    words = words_of(text)
    for at, word in words {
      if doubtful.has(word) { uses.add(words[at..min(at + 2, words.size)].join(" ")) }
    }
  }

  expect uses.keys().sorted() == [
    "Boots and", "Breath a", "Dust flats", "Dust has", "Frost a", "Frost some", "Hope Tuppence",
    "Love Ilse", "Metal does", "Pipes do", "Snow that", "Stones stacked", "Sunrise a", "Water line",
  ]
}
