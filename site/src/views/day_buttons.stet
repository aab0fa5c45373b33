// The buttons that are offered both during the day and in the ending.
import ../game
import ../visits
import ./copying { copy_out }

action copy_link() {
  skip if running

  // The day is worked out from its save, so this leaves it as it is.
  claim never uses Storage.set

  await copy_out("link", visits.link_to_today())
}

// These two stay side by side.
pub view DayButtons() {
  <div class="button-row day-buttons">
    <button class="small" on.click={game.try_again()}>"Try this day again"</button>
    <button class="small" on.click={copy_link()}>"Copy a link to this day"</button>
  </div>
}
