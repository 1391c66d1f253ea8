// The page's heavy work, which runs as Wasm. A Studio stays there, so that its scene isn't copied
// for each picture.
import ../flight/camera { Camera }
import ../invent/invent { CanyonNumber, Invention, invent }
import ../land/terrain { Terrain }
import ../rock/events { Event }
import ../rock/replay { era_at }
import ../survey/crown { trail_of }
import ../survey/section { Section }
import ./chart { Chart, paint_chart }
import ./color { Picture }
import ./cutaway { paint_cutaway }
import ./scene { Scene }
import ./section_picture { paint_section }
import ./vista { Strip, paint_vista }

pub unique type Studio { scene: Scene }

export fn invent_canyon(number: CanyonNumber) -> Invention { invent(number) }

// This needs no Studio, which knows the true history.
export fn draw_section(theory: [Event], section: Section, step: Int) -> Picture {
  paint_section(theory, section, step)
}

export fn Studio.new(take history: List<Event>, take terrain: Terrain) -> Studio {
  Studio { scene: Scene(history, terrain) }
}

export fn Studio.vista(self, camera: Camera, strip: Strip) -> Picture {
  paint_vista(@scene, camera, strip)
}

export fn Studio.map(self, chart: Chart, pixels: Int) -> Picture {
  paint_chart(@scene, chart, pixels)
}

export fn Studio.cutaway(self, time: F64, width: Int) -> Picture {
  trail = trail_of(@scene.history) else panic("every canyon has a pipe")
  paint_cutaway(@scene, trail, era_at(@scene.history, time), width)
}
