// The English that --natural knows. Each word here is a key, so it has no capitals, accents or 's.

pub fn is_filler(word: Str) -> Bool {
  word is "a" | "about" | "am" | "an" | "and" | "are" | "at" | "be" | "can" | "do" | "does" | "for"
    | "from" | "get" | "have" | "how" | "i" | "if" | "in" | "is" | "it" | "me" | "my" | "of" | "on"
    | "or" | "the" | "to" | "what" | "when" | "where" | "which" | "who" | "with" | "you" | "your"
}

// Returns `word` and every form of each of its bases, some of them more than once.
pub fn matching_words(word: Str) -> List<Text> {
  var candidates = irregular.map(((base, _)) => copy base)
  for cut in 0..=min(longest_ending, word.size) {
    stem = word.first_bytes(word.size - cut)
    candidates.append([stem, stem + "e", stem + "y"])
  }

  [copy word] + candidates.map(forms_of).filter(forms => forms.has(word)).flat_map(forms => forms)
}

const longest_ending = 4  // as in "stop" and "stopping"

const irregular: List<(Text, Text)> = [("pay", "paid"), ("child", "children"), ("lose", "lost")]

// What isn't a base has no forms.
fn forms_of(base: Str) -> List<Text> {
  if base.size < 3 or not base.bytes.all(c => c is 'a'..='z') or is_filler(base) { return [] }

  var forms: List<Text> = [base, base + "s", base + "ed", base + "ing"]
  if ["s", "x", "z", "ch", "sh", "o"].any(end => base.ends_with(end)) { forms.push(base + "es") }
  if base.strip_suffix("e") is some(stem) { forms.append([stem + "ed", stem + "ing"]) }
  if base.strip_suffix("y") is some(stem) { forms.append([stem + "ies", stem + "ied"]) }

  last = base.last_bytes(1)
  if not "aeiou".contains(last) { forms.append(["{base}{last}ed", "{base}{last}ing"]) }
  for (other, form) in irregular {
    if other == base { forms.push(form) }
  }

  forms
}
