// The tests keep their own copies of these words, so that they notice if the rabbit's change.

pub const warning = """
  "I only know how to pull out simple loops and overlaps, and cleverer paws might undo more. So this is not a proven knot, and it is not safe to trust with any weight."
  """

pub const wiggle_warning = """
  "I've wiggled all I can, and cleverer paws might undo more. So this is not a proven knot, and it is not safe to trust with any weight."
  """

pub fn doubts(word: Str) -> Text {
  "The rabbit isn't sure that you mean \"{word}\". Say it more plainly."
}

const vouching_words = [
  "knot", "safe", "prove", "proof", "secure", "trust", "weight", "reliab", "guarantee", "will hold",
]

// Only the two warnings may speak of knots or safety.
pub fn vouches(line: Str) -> Bool {
  line != warning
    and line != wiggle_warning
    and vouching_words.any(word => line.lower_ascii().contains(word))
}
