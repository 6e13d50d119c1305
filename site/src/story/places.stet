// The crater, from the rim to the door. The robot visits one place on each ledge.
import ./beliefs { Belief }
import ./memories { Memory }

pub type Lane = far | middle | near

// A place with a `gate` can be chosen only while that belief stands.
pub table Place | ledge: Int | lane: Lane | memory: Memory? | gate: Belief? | label: Str {
  rim           | 0          | :far       | none            | none          | "The rim"
  mast          | 1          | :far       | :call           | none          | "Relay mast"
  cairn         | 1          | :near      | :glove          | none          | "Survey cairn"
  pod           | 2          | :far       | :cell           | :bearings     | "Supply drop"
  tracks        | 2          | :middle    | :footprints     | none          | "Dust flats"
  bench         | 2          | :near      | :song           | :friend       | "Our bench"
  overlook      | 3          | :far       | :window         | none          | "Overlook"
  gully         | 3          | :near      | :wreck          | none          | "The gully"
  dish          | 4          | :far       | :ledger         | :sent         | "Corvane uplink"
  signpost      | 4          | :middle    | :sign           | none          | "Signpost"
  tent          | 4          | :near      | :promise        | :friend       | "Our camp"
  pipeline      | 5          | :far       | :knock          | none          | "Water line"
  ice           | 5          | :near      | :reflection     | :somebody     | "My mirror"
  geyser        | 6          | :far       | :snow           | :mortal       | "The geyser"
  panels        | 6          | :middle    | :frost          | none          | "Solar farm"
  greenhouse    | 6          | :near      | :seedling       | :home         | "Our greenhouse"
  pad           | 7          | :far       | :scorch         | :sent         | "Shuttle pad"
  crates        | 7          | :middle    | :drawing        | none          | "Stores"
  rover         | 7          | :near      | :letter         | :waiting      | "Her rover"
  furnace       | 8          | :far       | :socket         | :cold         | "Heating plant"
  lamp          | 8          | :middle    | :lantern        | none          | "Front path"
  vent          | 8          | :near      | :breath         | :alive        | "Her air vent"
  door          | 9          | :far       | none            | none          | "Halcyon"
}

const meters_per_ledge = 230

// The door is on the same level floor as the lamp.
pub fn Place.depth(self) -> Int { min(@ledge, Place.lamp.ledge) * meters_per_ledge }

// What a place looks like to a robot that has no word for it.
pub table Place.shape(self) -> Str {
  :rim        => "An edge"
  :mast       => "A thin, leaning thing"
  :cairn      => "A pile with a speck of red"
  :pod        => "A cone under a rag"
  :tracks     => "A flat, marked stretch"
  :bench      => "A plank on two stones"
  :overlook   => "A tube on three legs"
  :gully      => "A familiar lump"
  :dish       => "A bowl, tipped up"
  :signpost   => "A stick with arms"
  :tent       => "A soft triangle"
  :pipeline   => "A long, straight thing"
  :ice        => "A shining wall"
  :geyser     => "A white feather"
  :panels     => "Rows of slanted slabs"
  :greenhouse => "A bubble"
  :pad        => "A tower beside nothing"
  :crates     => "A heap of corners"
  :rover      => "A box on wheels"
  :furnace    => "A drum with a chimney"
  :lamp       => "A small, low light"
  :vent       => "A bent pipe"
  :door       => "A large, quiet shape"
}
