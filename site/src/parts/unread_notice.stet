// Owns up to a saved record that couldn't be read.
import ../learner

pub view UnreadNotice() {
  if learner.was_unreadable {
    <p class="alert warning unread" role="status">
      "Your saved record couldn't be read, so you're starting afresh. Its text is kept in this browser."
    </p>
  }
}
