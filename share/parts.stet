// The part that each person has in the family. Everyone who joins waits to be given one.
pub table Part | label: Str | duty: Str {
  learner      | "Learner"  | "Writes in Yoruba, and chooses how much to be corrected"
  relative     | "Relative" | "Answers as usual, and can retype a message in private"
  elder        | "Elder"    | "A relative who also settles the words that others differ on"
  waiting      | "Waiting"  | "Can't see the chat yet"
}

pub const family_parts: List<Part> = [:learner, :relative, :elder]
