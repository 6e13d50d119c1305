import ../story/memories { Memory, recollection }

test "a forgotten name gives way to a stand-in, and keeps its capital and its punctuation" {
  script = "Ilse is at Halcyon. Halcyon, I think, is where I left Ilse."
  expect say(Mind([:glove, :map]), script) == script
  expect say(Mind([:map]), script)
    == "Someone is at Halcyon. Halcyon, I think, is where I left someone."
  expect say(Mind([:glove]), script)
    == "Ilse is at the base. The base, I think, is where I left Ilse."
}

test "a name survives in any memory that has it" {
  expect say(Mind([:letter, :sign]), "Ilse of Halcyon, in Orison")
    == "Ilse of Halcyon, in the crater"
}

test "a memory is a source of just the names that are written in it" {
  (name, memory) = (each(Name.all), each(Memory.all))
  expect name.sources.has(memory) == recollection(memory).contains(name.spelling)
}

test "a memory that's held is told word for word" {
  memory = each(Memory.all)
  expect say(Mind([memory]), recollection(memory)) == recollection(memory)
}

test "a forgotten name takes nothing with it but its own word" {
  (name, mark) = (each(Name.all), each(".", ",", ":", "?", ".”", ""))
  expect say(Mind([]), "Is it {name.spelling}{mark} I ask") == "Is it {name.stand_in}{mark} I ask"
  expect say(Mind([]), "Who? {name.spelling}{mark}") == "Who? {name.opener}{mark}"
}

// A recollection has at most two names, so two memories are enough to know any set of them.
test "whatever is held, a recollection changes only by the mark for each name that isn't" {
  memory = each(Memory.all)
  sources = Name.all.flat_map(name => name.sources.map(source => source))
  for held in sources.flat_map(first => sources.map(second => [first, second])) {
    mind = Mind(Set.of(held).keys())
    var words: Text = recollection(memory)
    for name in Name.all.filter(name => not name.sources.any(source => held.has(source))) {
      words = words.replace(name.spelling, "[name unread]")
    }

    expect say(mind, recollection(memory), blank: :unread) == words
  }
}
