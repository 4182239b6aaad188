// The English that --natural knows. Each word here is a key, so it has no capitals, accents or 's.

pub fn is_filler(word: Str) -> Bool {
  word is "a" | "about" | "am" | "an" | "and" | "are" | "at" | "be" | "can" | "do" | "does" | "for"
    | "from" | "get" | "have" | "how" | "i" | "if" | "in" | "is" | "it" | "me" | "my" | "of" | "on"
    | "or" | "the" | "to" | "what" | "when" | "where" | "which" | "who" | "with" | "you" | "your"
}
