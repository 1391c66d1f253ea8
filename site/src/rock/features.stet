// The things that a geologist can find in these canyons. Each is left by one event.
import json { Json }

pub type Kind = beds | fold | sill | dike | fault | pipe

// The colors have little room to move, since paint/scene.tests keeps every two apart for the
// color-blind too.
pub table Feature | title: Str        | kind: Kind | color: Int {
  red_beds        | "Red Beds"        | :beds      | 0xc4623a
  pale_beds       | "Pale Beds"       | :beds      | 0xecd9ac
  fold            | "Great Fold"      | :fold      | 0xd99a4e
  sill            | "Slate-blue Sill" | :sill      | 0x4a657e
  black_dike      | "Black Dike"      | :dike      | 0x4b453d
  violet_dike     | "Violet Dike"     | :dike      | 0x8642de
  quartz_fault    | "Quartz Fault"    | :fault     | 0xffffff
  raven_fault     | "Raven Fault"     | :fault     | 0x05040d
  turquoise_fault | "Turquoise Fault" | :fault     | 0x00c6ba
  sulfur_fault    | "Sulfur Fault"    | :fault     | 0xf7de2e
  pipe            | "Diamond Pipe"    | :pipe      | 0x49915f
}

Feature is Json
