// The sizes of type that several parts of the page share, in pixels.

// The key's steps, grid and table are set in this, as are notes and a hint. A name is only smaller
// if it can't be fitted into the puzzle otherwise.
pub const small = 12

// From one line of small type to the next.
pub const small_line_height = 16

// The puzzle's entries and given scores.
pub const large = 20
