// The land through the vent and the rig, by her order. It's drawn to one scale, across and down.
import browser
import math { pi }
import ../paint/studio { draw_section }
import ../rock/events { Event }
import ../space { compass_point }
import ../survey/section { Section }
import ./canvases { keep_painted_in_two_passes }

pub view SectionFigure(theory: [Event], section: Section) {
  live wanted: (List<Event>, Section) = (theory, section)

  fn paint(canvas: HTMLCanvasElement) {
    await keep_painted_in_two_passes(
      canvas,
      () => @wanted,
      roughly: it => draw_section(it.0, it.1, step: 4),
      in_detail: it => draw_section(it.0, it.1, step: 1),
    )
  }

  bearing = section.onward.bearing()
  hole = "M {section.rig_column}.5 {section.rig_row} V {section.rows()}"

  <figure class="section">
    <figcaption>
      "Section: {section.length()} m, {compass_point(bearing + pi)} to {compass_point(bearing)}"
    </figcaption>
    <div class="room">
      <div
        class="land"
        style.width="min(100cqw, {100.0 * F64(section.columns()) / F64(section.rows())}cqh)"
        style.aspect-ratio="{section.columns()} / {section.rows()}"
      >
        <canvas
          role="img"
          aria-label="The land through the vent and the rig, by your order"
          on.mount={await paint(element)}
        ></canvas>
        <svg viewBox="0 0 {section.columns()} {section.rows()}" aria-hidden="true">
          <polyline points={skyline(section)}/>
          <path class="casing" d={hole}/>
          <path class="bore" d={hole}/>
        </svg>
        <Flag section={section} column={section.vent_column} class="at-vent">"Vent"</Flag>
        <Flag section={section} column={section.rig_column} class="at-rig">"Rig"</Flag>
        <span class="bar" style.width="{10_000.0 / F64(section.columns())}%">
          <small>"100 m"</small>
        </span>
      </div>
    </div>
  </figure>
}

fn skyline(section: Section) -> Text {
  List
    .filled_by(section.columns(), column => "{column}.5,{section.ground_row(column).to_fixed(1)}")
    .join(" ")
}

// A pole that stands on the ground, with its name above the highest land.
view Flag(section: Section, column: Int, children: view(), ...span) {
  <span
    class="flag"
    style.left="{(F64(column) + 0.5) / F64(section.columns()) * 100.0}%"
    style.bottom="{100.0 - section.ground_row(column) / F64(section.rows()) * 100.0}%"
    ...
  >
    <small>children()</small>
  </span>
}
