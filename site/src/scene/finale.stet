// How each ending changes the picture.
import ../story/endings { Ending }

// Each amount is 0 until the ending, and then rises over a few seconds.
pub data Finale {
  windows: F64 = 0.0,
  doorway: F64 = 0.0,
  friend: F64 = 0.0,
  drain: F64 = 0.0,
  gaze: F64 = 0.0,
  snowfall: F64 = 0.0,
}

pub Finale is vector

pub table of(ending: Ending?) -> Finale {
  :warmth             => Finale { windows: 1.0, doorway: 1.0, friend: 1.0 }
  :gift               => Finale { windows: 1.0, doorway: 1.0, friend: 1.0, drain: 1.0 }
  :company or :answer => Finale { doorway: 0.55, friend: 1.0 }
  :home               => Finale { doorway: 0.8 }
  :view               => Finale { gaze: 1.0, snowfall: 1.0 }
  :stillness          => Finale { doorway: 0.25, friend: 1.0, drain: 0.7, snowfall: 0.6 }
  :records or none    => Finale {}
}
