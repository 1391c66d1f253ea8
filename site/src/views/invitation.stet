// The large button, which says what to do next while no wall is being asked about.
import ../expedition
import ../game/unread { wall_to_offer }
import ../pilot

pub view Invitation() {
  wall = wall_to_offer(expedition.canyon, expedition.notebook, pilot.camera.eye) else return

  <button class="primary invitation" on.click={pilot.fly_to(wall)}>
    "Take me to wall {wall + 1}"
  </button>
}
