// What the robot says at each place.
import ./places { Place }
import ./script { Line, given, line }

// This is only what's in front of it, so it needs no memory.
pub table sight(place: Place) -> Str {
  :rim        => "I am at the edge of a very large hole. Most of my memory is broken. Eight slots still answer."
  :mast       => "A radio mast, half fallen. It plays the same nine seconds over and over."
  :cairn      => "Stones, stacked by hand. On top is a glove, with something stitched on the cuff."
  :pod        => "A capsule under its parachute. Inside is something heavy that hums."
  :tracks     => "No wind ever comes here. Two lines of marks run across the dust."
  :bench      => "A seat for one, and a worn patch beside it. I fit the patch, and a tune comes loose."
  :overlook   => "A telescope, aimed at the bottom of the hole. I put my eye to it."
  :gully      => "There is a machine in the rocks, about my size. Dust has settled on its eye."
  :dish       => "A dish aimed at head office. One message has come in, and nobody has read it."
  :signpost   => "A signpost, in a place with one destination. It has been added to."
  :tent       => "A tent, a stove and a cup. The tea has frozen with the spoon in it."
  :pipeline   => "A pipe runs down into the dark. I lean on it to rest, and feel something."
  :ice        => "A wall of clear ice. Something in it stops when I stop."
  :geyser     => "The ground breathes out. This is not on the way to anywhere. I stay for all of it."
  :panels     => "Rows of black glass, tilted at a sun that they cannot see."
  :greenhouse => "A dome full of dead stalks. In the middle is a bundle, tied with care."
  :pad        => "A gantry, and a black star burned into the ground. I count the footprints."
  :crates     => "Empty crates, opened in a hurry. One has an older mark on its side."
  :rover      => "A rover that ran out of charge going uphill. A page is taped to the glass."
  :furnace    => "The heating plant has its hatch open. Tools lie around it in a neat row."
  :lamp       => "The ground is level at last. One small light is burning, on a short pole."
  :vent       => "A vent, furred with ice. I hold my sensor to it, and keep very still."
  :door       => "The bottom. There is a door, and a panel that blinks: STATE YOUR REASON FOR COMING."
}

// This is what it makes of the place, given what it still has.
pub table thought(place: Place) -> Line {
  :rim        => given(:holding(:map), "Halcyon is down there, and it has stopped talking.", otherwise: "I seem to be facing down.")
  :mast       => given(:holding(:voice), "It is the voice that I have, but it is not laughing.")
  :cairn      => given(:believing(:friend), "Her left hand must be cold.", otherwise: "It is waving, or it is frozen.")
  :pod        => given(:holding(:call), "The radio said something about a cell.", otherwise: "Whoever ordered it never came.")
  :tracks     => given(:believing(:friend), "I think that we came this way together.", otherwise: "One of them is the width of me.")
  :bench      => given(:believing(:friend), "Ilse sat on the left.", otherwise: "I wonder who the seat is for.")
  :overlook   => given(:believing(:friend), "I look for Ilse, which is silly at this range.", otherwise: "I do not know what I am hoping for.")
  :gully      => given(:holding(:fall), "I know how it got here. I was luckier.", otherwise: "Perhaps it is resting.")
  :dish       => given(:believing(:sent), "I am on official business, so I open it.", otherwise: "It is probably not for me.")
  :signpost   => given(:holding(:own_name), "The paint is the same as the paint on my side.")
  :tent       => given(:holding(:promise), "I am late.", otherwise: "It was poured for a short wait.")
  :pipeline   => given(:believing(:alive), "I knock back until my arm is hot.", otherwise: "Metal does make noises as it cools.")
  :ice        => given(:believing(:somebody), "I raise an arm, and so does it. Hello.", otherwise: "I wait for it to go first.")
  :geyser     => given(:holding(:sunrise), "The top of it is the color of my sunrise.")
  :panels     => given(:believing(:cold), "I sweep one clean. There are six hundred.", otherwise: "They are very pretty, all in white.")
  :greenhouse => given(:believing(:home), "I know which floor plate squeaks.", otherwise: "I try not to touch anything.")
  :pad        => given(:believing(:friend), "I count again, looking for short steps.", otherwise: "Counting is restful.")
  :crates     => given(:believing(:alive), "She has been making these last.", otherwise: "There was food in them once.")
  :rover      => given(:believing(:friend), "She came as far after me as she could.", otherwise: "I wonder what it was following.")
  :furnace    => given(:believing(:friend), "Ilse always lined them up like that.", otherwise: "A tidy person tried very hard here.")
  :lamp       => given(:believing(:cold), "That power could have been used for heat.", otherwise: "It seems a waste.")
  :vent       => given(:believing(:alive), "Keep going, I tell it. Nearly there.", otherwise: "It is probably a pump.")
  :door       => given(:always, "I look through what I have.")
}

// It has only a moment to say this, on its way to a ledge.
pub table on_the_way(ledge: Int) -> Line {
  1    => line("My left tread squeaks.")
  2    => given(:holding(:voice), "I mind the step.", otherwise: "I miss a step.")
  3    => given(:believing(:bearings), "Left here, I think.", otherwise: "Down seems likely.")
  4    => line("The sun is getting harder to see.")
  5    => given(:holding(:song), "I hum as I go.", otherwise: "It is very quiet.")
  6    => given(:believing(:mortal), "I go carefully.", otherwise: "The dust has turned to frost.")
  7    => given(:believing(:friend), "Hold on, Ilse.", otherwise: "I am in no hurry.")
  8    => line("My lamp is all the day there is.")
  else => given(:believing(:home), "Nearly home.", otherwise: "There is no more down.")
}
