// Everything that the robot could remember. It wakes with the first six, and finds the rest.
// `mention` is how it refers to one in the middle of a sentence.
pub table Memory | title: Str      | mention: Str {
  voice          | "A voice"       | "a voice"
  own_name       | "My name"       | "my name"
  sunrise        | "Sunrise"       | "a sunrise"
  map            | "The map"       | "a map"
  order          | "Work order"    | "an order"
  fall           | "The fall"      | "a fall"
  call           | "The last call" | "nine seconds of radio"
  glove          | "Her name"      | "her name"
  cell           | "A spare cell"  | "a spare cell"
  footprints     | "Two tracks"    | "two lines of tracks"
  song           | "A song"        | "five notes"
  window         | "One window"    | "one window"
  wreck          | "The other one" | "a stopped robot"
  ledger         | "The ledger"    | "a line of accounts"
  sign           | "The sign"      | "a painted sign"
  promise        | "A promise"     | "a promise"
  reflection     | "My face"       | "my face"
  knock          | "Knocking"      | "three knocks"
  seedling       | "A green leaf"  | "a bean plant"
  frost          | "Frost"         | "some frost"
  snow           | "Rising snow"   | "snow going up"
  scorch         | "An empty pad"  | "an empty pad"
  drawing        | "A drawing"     | "a drawing"
  letter         | "The letter"    | "a letter"
  socket         | "A socket"      | "a socket"
  lantern        | "A low lamp"    | "a low lamp"
  breath         | "Breath"        | "a breath"
}

pub const first_memories: [Memory; _] = [:voice, :own_name, :sunrise, :map, :order, :fall]

// What the robot finds when it looks at a memory that it holds.
pub table recollection(memory: Memory) -> Str {
  :voice      => "A woman's voice, very close, laughing: “Mind the step, you daft thing.”"
  :own_name   => "I am called Tuppence. It is painted on my side, by hand."
  :sunrise    => "The sun came over the rim, and every stone grew a long blue shadow."
  :map        => "A survey map of Orison. At the very bottom is a dot, marked Halcyon."
  :order      => "Standing order 114, from Corvane: if the base goes silent, recover its records."
  :fall       => "A white flash. The sky and the ground changed places eleven times."
  :call       => "Nine seconds of radio: “…main cell has cracked. If anyone is up there…”"
  :glove      => "Four letters, stitched in red on the cuff of a glove: Ilse."
  :cell       => "The weight on my back is a power cell, fully charged. I put it there."
  :footprints => "Boots and treads, side by side. The boots took short steps, so I could keep up."
  :song       => "Five notes that she hummed while she worked. She never knew the sixth."
  :window     => "Forty dark windows, and one that was very slightly less dark."
  :wreck      => "A robot like me, called Brindle. It stopped while it was facing downhill."
  :ledger     => "A line in the accounts of Corvane: “Base, one. Rescue, not economical.”"
  :sign       => "The sign said Halcyon, 2 km. Under that, in paint: “Wipe your treads.”"
  :promise    => "I said, “I will be back before the tea is cold.” She said, “Take your time.”"
  :reflection => "One round eye, a bent aerial, and a power cell glowing through a crack."
  :knock      => "Three knocks in the pipe, a rest, and three more. Pipes do not count."
  :seedling   => "One bean plant, wrapped in somebody's only blanket."
  :frost      => "Frost a hand deep on the solar panels. They have made nothing for days."
  :snow       => "Snow that fell upward, and caught the sun a mile over my head."
  :scorch     => "The shuttle has gone. Six people lived here, and five sets of boots went aboard."
  :drawing    => "A tall figure and a square one, in grease pencil. They are holding hands."
  :letter     => "“I sent you up to the sun so you would last, Tuppence. Stay there. Love, Ilse.”"
  :socket     => "An empty socket on the heating line. Any standard cell would fit."
  :lantern    => "A lamp left out on the path, hung at exactly the height of my eye."
  :breath     => "A thread of damp air from the vent. It came and went, twelve times a minute."
}
