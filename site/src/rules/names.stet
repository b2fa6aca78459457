// Takes a person's name apart.
import unicode
import ./prose { fold, has_capital }
import ./vocabulary

pub data Name { title: Text, given: List<Text>, surname: Text, suffix: Text }

// Reads "Dr Anna M. van der Berg Jr." or "van der Berg, Anna".
pub fn read(written: Str) -> Name {
  (before, after) = without_note(written).cut(',')
  rest = parts_of(after else "")
  is_reversed = rest.first() is some(part) and not vocabulary.is_name_suffix(bare(part))
  var parts = if is_reversed { rest } else { parts_of(before) + rest }
  var surnames = if is_reversed { parts_of(before) } else { [] }

  // A reversed name may have its suffix in either half, as in "Smith Jr., John".
  var suffixes = take_suffixes(edit surnames)
  if is_reversed {
    suffixes += take_suffixes(edit parts)
    parts += surnames
  }

  var title = ""
  is_untitled = parts.size == 2 and vocabulary.is_also_name(bare(parts[0]))
  while parts.size > 1 and vocabulary.is_title(bare(parts[0])) and not is_untitled {
    title = bare(parts.remove(0))
  }

  if not is_reversed { suffixes = take_suffixes(edit parts) }

  var start = max(0, parts.size - if is_reversed { surnames.size } else { 1 })
  while start > 0 and belongs_to_surname(parts, start - 1) { start -= 1 }
  Name {
    title,
    given: parts[..start],
    surname: parts[start..].join(" "),
    suffix: suffixes.join(" "),
  }
}

// Every part that someone may be called by, however the whole is taken apart.
pub fn standalone_parts(written: Str) -> List<Text> {
  parts_of(written.replace("(", " ").replace(")", " ")).filter(part => {
    word = bare(part)
    is_formality = vocabulary.is_harmless(word)
      or vocabulary.may_follow_comma(word)
      or word is "the" | "of" | "and"
    has_capital(part) and (not is_formality or vocabulary.is_also_name(word))
  })
}

// Drops the end of "Anna Ito (deceased)".
fn without_note(written: Str) -> Str {
  name = written.cut_last('(').0
  if written.ends_with(")") and not name.is_blank() { name } else { written }
}

fn take_suffixes(edit parts: List<Text>) -> List<Text> {
  var suffixes = List<Text>()
  while parts.size > 1 and vocabulary.is_name_suffix(bare(parts[parts.size - 1])) {
    suffixes.insert(0, parts.remove(parts.size - 1))
  }

  suffixes
}

// "Van" and "Al" are given names when they come first.
fn belongs_to_surname(parts: [Text], at: Int) -> Bool {
  vocabulary.is_particle(bare(parts[at])) and (at > 0 or parts[at] == fold(parts[at]))
}

// "J.Smith" has two parts, but "Ph.D" has one.
fn parts_of(text: Str) -> List<Text> {
  unicode.words(text.replace(",", " ")).flat_map(part => match part.cut_last('.') {
    (front, some(back)) if back.char_count() > 1 => ["{front}.", "{back}"].list()
    else => ["{part}"].list()
  })
}

fn bare(part: Str) -> Text { fold(part).replace(".", "") }
