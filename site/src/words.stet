// How the page names things.

// Cups are lettered from the left.
pub fn letter(cup: Int) -> Str { "ABCDEFG"[cup..cup + 1] }
