// Text that a scientist types and that's shown with their results, such as a run's name.

pub type Label = Text where it.char_count() <= 200 and it.chars.all(char => can_be_drawn(char))

// Labels go in the plot, and XML can't hold these even if they're escaped.
fn can_be_drawn(char: Char) -> Bool { char >= ' ' and char is not '\u{fffe}' | '\u{ffff}' }
