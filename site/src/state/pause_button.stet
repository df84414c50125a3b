// The button that starts, pauses and resumes a game.
pub const id = "go"

// Space then pauses or resumes, and doesn't press whichever button was used last.
pub fn focus() { Window.focus(id) }
