// The page's sizes of type, in pixels. A frame's Scale has those of its names and headings.

// The words on the fold.
pub const tiny = 11

// The key's steps, grid and table are set in this, as are notes and a hint. A name is only smaller
// if it can't be fitted into the puzzle otherwise.
pub const small = 12
pub const small_line_height = 16

// The introduction, and the puzzle's number.
pub const medium = 14
pub const medium_line_height = 21

// The puzzle's entries and given scores.
pub const large = 20

pub const heading = 18
pub const title = 32
