// What the coax dialog and the takeoff box share: each is about the game as it was when it opened.
import ./session
import ./story { Story }

// Any move closes the dialog for good, even one in another tab. Otherwise a player might accept a
// flight that they weren't asked about, or pay to undo the coax that another tab had just made.
pub helper until_next_move() {
  var opened_on: Story? = none
  pub live is_open = @opened_on == session.story

  pub fn open() { @opened_on = session.story }

  pub fn close() { @opened_on = none }

  task close_after_move {
    run while @opened_on is not none and not @is_open

    close()
  }
}
