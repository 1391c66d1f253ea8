// The true history, played from the start once the hunt is over.
import browser
import icons { Icon }
import ../expedition
import ../rock/features { Feature }
import ./canvases { keep_painted_in_two_passes, open_studio }
import ./names { Name }
import ./reckoning { Reckoning }
import ./travel { NextCanyon }

const seconds_for_an_event = 2.8

pub view Story() {
  live end = F64(expedition.canyon.history.size + 1)
  var time = 0.0
  var is_playing = not Window.matches_media("(prefers-reduced-motion: reduce)")

  // At a whole time, this is the event that has just finished.
  live chapter = (@time.ceil() - 1.0).to_int_clamped(0)

  task play {
    run while @is_playing

    if @time >= @end { @time = 0.0 }
    var last_frame = await Window.next_frame()
    while @time < @end {
      now = await Window.next_frame()
      @time = min(@time + min(now - last_frame, 250.0) / 1000.0 / seconds_for_an_event, @end)
      last_frame = now
    }

    @is_playing = false
  }

  fn pause_at(wanted: F64) { (@time, @is_playing) = (wanted, false) }

  <section class="stage replay" aria-label="Replay">
    <p class="caption">{caption(expedition.canyon.history.get(@chapter)?.feature)}</p>
    <Cutaway time={@time}/>
    <div class="player">
      <button
        class="icon"
        aria-label={if @is_playing { "Pause" } else { "Play" }}
        on.click={@is_playing = not @is_playing}
      >
        <Icon name={if @is_playing { icons.pause } else { icons.play }}/>
      </button>
      <input
        type="range"
        aria-label="Time"
        min="0"
        max={@end}
        step="0.05"
        value={@time}
        on.input={pause_at(value)}
      />
    </div>
  </section>
  <aside class="notebook light" aria-label="Notebook">
    <h2>"What really happened"</h2>
    <p class="outcome">{outcome()}</p>
    <p class="journey">{journey()}</p>
    <Chapters current={@chapter} on.choose={pause_at(F64(value + 1))}/>
    <Reckoning/>
    <div class="onward"><NextCanyon/></div>
  </aside>
}

view Chapters(current: Int, on.choose: Int) {
  <ol class="chapters" aria-label="The true order, youngest first">
    for index in reverse 0..expedition.canyon.history.size + 1 {
      <li>
        <button class="plain" aria-current={index == current} on.click={on.choose(index)}>
          if expedition.canyon.history.get(index) is some(event) {
            <Name feature={event.feature}/>
          } else {
            <strong>"The canyons"</strong>
          }
        </button>
      </li>
    }
  </ol>
}

view Cutaway(time: F64) {
  live wanted = time

  fn paint(canvas: HTMLCanvasElement) {
    studio = open_studio()
    await keep_painted_in_two_passes(
      canvas,
      () => @wanted,
      roughly: moment => studio.cutaway(moment, 640),
      in_detail: moment => studio.cutaway(moment, 1500),
    )
  }

  <canvas
    role="img"
    aria-label="A block of the land, cut open along the crown's trail"
    on.mount={await paint(element)}
  ></canvas>
}

fn caption(event: Feature?) -> Text {
  feature = event else return "Rivers carve the canyons, and lay the story bare."
  match feature.kind {
    :beds if feature == :red_beds => "Sand and mud settle, layer on layer, into the Red Beds."
    :beds => "The land is worn flat, and a sea buries it under the Pale Beds."
    :fold => "The crust is squeezed, and buckles into the Great Fold."
    :sill => "Magma spreads out in a level sheet, and cools as the {feature.title}."
    :dike => "Magma fills a steep crack, and cools as the {feature.title}."
    :fault => "The {feature.title} breaks, and all the rock above it slides away."
    :pipe => "The pipe erupts, with diamonds in its blue crown."
  }
}

fn outcome() -> Text {
  holes = expedition.drilling.holes.size.with_noun("hole", "holes")
  hunt = if expedition.drilling.has_struck() {
    "You found the diamonds with {holes}"
  } else {
    "You missed the diamonds"
  }

  right = expedition.notebook.notes.count(note => note.is_right(expedition.canyon))
  "{hunt}, and your notes are right about {right} of the {expedition.canyon.outcrops.size} walls."
}

// A wrong order can strike by luck, so this is told however the hunt went.
fn journey() -> Text {
  movers = expedition.canyon.true_trail().movers().map(fault => fault.title)
  var told = "The {movers.join(" and then the ")} moved the crown."
  for fault in expedition.canyon.red_herrings() {
    told.add(" The {fault.title} didn't, because it's older than the pipe.")
  }

  told
}
