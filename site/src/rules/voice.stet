// The story is written with its names in it. This takes out the ones that the robot has forgotten,
// and all text that has a name in it passes through here on its way to the page.
import ../story/beliefs { Belief }
import ../story/endings { Ending }
import ../story/memories { Memory, recollection }
import ../story/names { Name }
import ./mind { Mind }

pub fn knows(mind: Mind, name: Name) -> Bool {
  claim result == any memory in name.sources { mind.memories.has(memory) }

  name.sources.any(memory => mind.holds(memory))
}

// No forgotten name occurs anywhere in the text, even inside a longer word.
pub spec fn is_sayable(mind: Mind, text: Str) -> Bool {
  every name: Name {
    if text.contains(name.spelling) {
      any memory in name.sources { mind.memories.has(memory) }
    }
  }
}

// What takes the place of a name that can't be said. The robot's own speech works round it with a
// stand-in. That would make a recollection false, so there the name is marked as unread.
pub type Blank = stand_in | unread

pub fn say(mind: Mind, script: Str, blank: Blank = :stand_in) -> Text {
  claim is_sayable(mind, result)

  // Silence would keep that rule too, so a script with no forgotten name has to be said as it is.
  claim if is_sayable(mind, script) { result == script }

  if not Name.all.any(name => script.contains(name.spelling) and not knows(mind, name)) {
    return script
  }

  var said = "", starts_sentence = true
  for word in script.split(' ') {
    // No name has a space in it, so joining two words can't make one.
    invariant is_sayable(mind, said)

    next = say_word(mind, word, blank, starts_sentence)
    said = if said.is_empty() { next } else { "{said} {next}" }
    starts_sentence = word.ends_with(".") or word.ends_with("?")
  }

  said
}

fn say_word(mind: Mind, word: Str, blank: Blank, starts_sentence: Bool) -> Text {
  claim is_sayable(mind, result)
  claim if blank == :unread { result == word or result.starts_with("[name unread]") }

  lost = Name.all.first_where(name => word.contains(name.spelling) and not knows(mind, name))
    else return word
  var said: Text = match blank {
    :unread => "[name unread]"
    :stand_in => if starts_sentence { lost.opener } else { lost.stand_in }
  }

  if word.bytes.last() is some(mark) and mark is '.' | ',' | ':' | '?' { said.push(Ascii(mark)) }
  if word.ends_with(".”") { said.add(".”") }
  said
}

// A memory is a source of each name that's written in it.
pub proof fn held_memory_is_sayable(mind: Mind, memory: Memory) {
  claim if mind.memories.has(memory) { is_sayable(mind, recollection(memory)) }

  prove every name: Name {
    if recollection(memory).contains(name.spelling) { name.sources.has(memory) }
  }
}

// The page shows these as they're written, whatever the robot holds, so they can't have a name.
pub proof fn titles_need_no_memory(name: Name) {
  claim every memory: Memory { not memory.title.contains(name.spelling) }
  claim every belief: Belief { not belief.title.contains(name.spelling) }
  claim every ending: Ending {
    not ending.title.contains(name.spelling) and not ending.deed.contains(name.spelling)
  }
}
