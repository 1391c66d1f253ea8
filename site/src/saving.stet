// The save, which the browser keeps and every tab shares.
import json
import storage
import ./expedition
import ./game/journal { Journal, Save, Visit, read_save }
import ./invent/invent { CanyonNumber }

const save_key = "canyon-walls"

live slot = storage.slot(
  save_key,
  Save { journal: Journal {} },
  from_text: text => read_save(text),
  to_text: save => json.encode(save.journal),
  on.outside_change: expedition.recall(),
)

pub live journal = @slot.value.journal

pub fn keep(visit: Visit) { change(it => it.keep(visit)) }
pub fn set_latest(number: CanyonNumber) { change(it => it.latest = number) }
pub fn dismiss_lost_work() { change(it => it.has_lost_work = false) }

fn change(make_change: pure fn(edit Journal)) {
  if @journal.has_lost_work { copy_damaged_text() }
  @slot.change(save => make_change(edit save.journal))
}

// The next save writes over any work that couldn't be read. Once one has, there's nothing to copy.
fn copy_damaged_text() {
  @slot.read_again()
  damaged = @slot.value.salvaged_from else return
  if Storage.get(:local, save_key) == damaged {
    _ = Storage.set(:local, "{save_key}.unread", damaged)
  }
}

// A tab that the browser had frozen missed the others' saves, and would write over them.
task catch_up {
  loop {
    await Window.wait_for(["visibilitychange"])
    @slot.read_again()
  }
}
