// The ways to write the Ethiopian era: its two letters, in English or in Amharic, either together,
// as in "EC", or parted, as in "E.C.", "E. C." and "ዓ/ም".
import unicode

const eras: List<Text> = ["ec", "ዓም"]

// Once an answer is split, the era is one word or two.
const spellings: List<List<Text>> =
  eras.flat_map(era => { [[era].list(), era.char_list().map(c => "{c}")] })

// Any word that can be the era or half of it.
pub const era_keys: List<Text> = spellings.flat_map(keys => keys)

pub fn are_era_letters(key: Str) -> Bool { eras.has(key) }

// How many words the era takes, if `keys` starts with all of it.
pub fn era_size(keys: [Text]) -> Int? {
  claim if result is some(size) { size <= keys.size }

  spellings.first_where(spelling => keys.starts_with(spelling))?.size
}

// Whether text that hasn't been split yet starts with the era, and not with a longer word.
pub fn starts_era(chars: [Char]) -> Bool {
  first = chars.first() else return false
  rest = chars[1..]
  at = rest.find_where(c => c is not '.' | ' ' | '/' | '።') else return false
  are_era_letters("{first}{rest[at]}".lower_ascii())
    and not (rest.get(at + 1) is some(c) and unicode.is_letter(c))
}
