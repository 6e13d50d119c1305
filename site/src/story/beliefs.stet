// What the robot can conclude, and from what.
import ./memories { Memory }

// A `statement` is a sentence of the narration, and a `title` is short enough for a diagram.
pub table Belief | title: Str             | statement: Str {
  bearings       | "I know the way"       | "I know the way."
  sent           | "I was sent"           | "I was sent."
  somebody       | "I am somebody"        | "I am somebody."
  friend         | "I have a friend"      | "I have a friend below."
  mortal         | "I can end"            | "I can end."
  cold           | "The base is freezing" | "Halcyon is freezing."
  alive          | "She is alive"         | "Ilse is alive."
  waiting        | "She waits for me"     | "Ilse is waiting for me."
  helpful        | "I can bring heat"     | "I can bring the heat back."
  spendable      | "My own cell fits"     | "My own cell would run the heaters."
  home           | "It is my home"        | "Halcyon is my home."
  alone          | "No one else comes"    | "Nobody else is coming."
  free           | "This is my choice"    | "Going on is my own idea."
  beauty         | "It is worth seeing"   | "The world is worth seeing."
}

// One complete set of support for a belief. Every one of its memories and beliefs is needed.
pub data Reason { belief: Belief, memories: List<Memory>, beliefs: List<Belief>, because: Literal }

fn reason(belief: Belief, memories: [Memory], beliefs: [Belief], because: Literal) -> Reason {
  Reason { belief, memories, beliefs, because }
}

// Some of these run in circles on purpose. "She is alive" and "She waits for me" each argue for the
// other, as do "I am somebody" and "It is my home". The reasoning has to see through that.
pub const reasons: List<Reason> = [
  reason(:bearings, [:map, :sunrise], [], "I have a map, and I saw where the sun rose."),
  reason(:bearings, [:map, :sign], [], "The map and the sign agree."),
  reason(:bearings, [:footprints, :window], [], "The tracks lead toward the window."),

  reason(:sent, [:order, :map], [], "I have an order, and a map to go with it."),
  reason(:sent, [:order, :call], [], "The radio stopped, and there is an order for that."),
  reason(:sent, [:order, :ledger], [], "Corvane wants its records back."),

  reason(:somebody, [:own_name, :voice], [], "I have a name, and I have been teased."),
  reason(:somebody, [:own_name, :reflection], [], "I have a name, and a face to put it on."),
  reason(:somebody, [:own_name, :drawing], [], "Nobody names a tool and then draws it."),
  reason(:somebody, [:reflection, :drawing], [], "The square one in the drawing has my aerial."),
  reason(:somebody, [], [:home], "Equipment does not have a home, and I do."),

  reason(:friend, [:voice, :glove], [], "The voice has a name, and it is Ilse."),
  reason(:friend, [:voice, :footprints], [], "The one who laughed also slowed down for me."),
  reason(:friend, [:glove, :song], [], "Ilse hummed when only I could hear."),
  reason(:friend, [:glove, :promise], [], "It was Ilse who told me to take my time."),
  reason(:friend, [:song, :promise], [], "I know her tune, and how long her tea stays hot."),
  reason(:friend, [:footprints, :drawing], [], "We walked together, and she drew it."),
  reason(:friend, [:voice, :letter], [], "I can hear the letter in her voice."),

  reason(:mortal, [:fall, :wreck], [], "Brindle fell too, and did not get up."),
  reason(:mortal, [:fall, :reflection], [], "I have seen what the fall did to me."),
  reason(:mortal, [:wreck, :reflection], [], "Brindle had the same face that I have."),

  reason(:cold, [:call, :window], [], "The main cell cracked, and the lights are out."),
  reason(:cold, [:call, :frost], [], "There is no cell, and now there is no sun."),
  reason(:cold, [:window, :frost], [], "The panels are buried, and the windows are dark."),
  reason(:cold, [:window, :seedling], [], "The lights are out, and a plant needed a blanket."),
  reason(:cold, [:call, :seedling], [], "The cell cracked, and a plant needed a blanket."),
  reason(:cold, [:knock, :frost], [], "The pipe was cold, and the panels are buried."),

  reason(:alive, [:window], [:friend], "A lamp is burning, and I know whose."),
  reason(:alive, [:knock], [:friend], "I know who would knock in threes."),
  reason(:alive, [:breath], [:friend], "I have counted her breaths."),
  reason(:alive, [], [:waiting], "Only the living wait."),

  reason(:waiting, [:promise], [:friend], "I said that I would be back."),
  reason(:waiting, [:lantern], [:friend], "That lamp is too low for anyone else."),
  reason(:waiting, [], [:alive, :somebody], "She is alive, and I am worth waiting for."),

  reason(:helpful, [:cell], [:cold], "It is cold down there, and I am carrying a cell."),
  reason(:helpful, [:cell, :call], [], "They asked for a cell, and I have one."),
  reason(:helpful, [:cell, :socket], [], "I have a cell, and I know where it goes."),

  reason(
    :spendable,
    [:reflection],
    [:cold],
    "There is one warm thing here, and it is in my chest.",
  ),
  reason(:spendable, [:reflection, :socket], [], "The socket is the shape of the glow in me."),
  reason(:spendable, [:wreck, :socket], [], "Brindle ran on a standard cell, so I do too."),

  reason(:home, [:sign], [:somebody], "The sign says to wipe my treads. Mine."),
  reason(:home, [:lantern], [:somebody], "A light was left on for me."),
  reason(:home, [:sign, :footprints], [], "My treads came out of there, and are expected back."),
  reason(:home, [:seedling, :song], [], "I used to water that plant, to that tune."),

  reason(:alone, [:ledger, :call], [], "Corvane heard the call, and did a sum."),
  reason(:alone, [:ledger, :wreck], [], "Corvane will not, and Brindle cannot."),
  reason(:alone, [:scorch, :order], [], "The shuttle left, and all they ask for is the records."),
  reason(:alone, [:scorch, :ledger], [], "The shuttle left, and a second trip would not pay."),

  reason(:free, [:letter], [:somebody], "I was told to stay in the sun, and here I am."),
  reason(:free, [:letter, :promise], [], "She let me off my promise. I have not."),
  reason(:free, [:ledger], [:friend], "The accounts say that she is not worth the trip."),
  reason(:free, [], [:alone, :somebody], "Nobody would know if I turned back."),

  reason(:beauty, [:sunrise, :snow], [], "Twice now, light has done something unnecessary."),
  reason(:beauty, [:sunrise, :seedling], [], "The sun is very far away, and a leaf found it."),
  reason(:beauty, [:song], [:mortal], "The tune stops early too, and it is still a good tune."),
  reason(:beauty, [:snow], [:mortal], "I might not have been here for the snow, and I was."),
]
