// The things that a geologist can find in these canyons. Each is left by one event.
import json { Json }

pub type Kind = beds | fold | sill | dike | fault | pipe

pub table Feature | title: Str        | kind: Kind | color: Int {
  red_beds        | "Red Beds"        | :beds      | 0xc4623a
  pale_beds       | "Pale Beds"       | :beds      | 0xecd9ac
  fold            | "Great Fold"      | :fold      | 0xd99a4e
  sill            | "Slate-blue Sill" | :sill      | 0x51647d
  black_dike      | "Black Dike"      | :dike      | 0x4e463a
  violet_dike     | "Violet Dike"     | :dike      | 0x8462a8
  quartz_fault    | "Quartz Fault"    | :fault     | 0xfdfbf4
  raven_fault     | "Raven Fault"     | :fault     | 0x0c0a14
  turquoise_fault | "Turquoise Fault" | :fault     | 0x2fc4c0
  sulfur_fault    | "Sulfur Fault"    | :fault     | 0xf7dc34
  pipe            | "Diamond Pipe"    | :pipe      | 0x4f8160
}

Feature is Json
