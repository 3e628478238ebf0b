// Reads a text as one of a fixed list of options.
import /src/candidate { Candidate }
import /src/value { ChoiceType }
import /src/words

const max_near_misses = 5

spec fn is_named_or_unconfirmed(candidate: Candidate, typed: Str, choice_type: ChoiceType) -> Bool {
  any option in choice_type.options {
    candidate.meaning == :unconfirmed(:choice(option.shown))
      or (candidate.meaning == :exact(:choice(option.shown)) and option.key == typed)
  }
}

// Returns the option that the text names, apart from case and spacing, or else the likeliest ones.
pub fn candidates(text: Str, choice_type: ChoiceType) -> List<Candidate> {
  // A near miss is never taken for an option without a person.
  claim every candidate in result {
    is_named_or_unconfirmed(candidate, words.normalized(text), choice_type)
  }

  typed = words.normalized(text)
  var named = List<Candidate>(), near_misses = List<Candidate>()
  for option in choice_type.options {
    if option.key == typed {
      named.push(Candidate { reading: :option_name, meaning: :exact(:choice(option.shown)) })
    } else if near_misses.size < max_near_misses and resembles(typed, option.key) {
      near_misses.push(Candidate {
        reading: :option_name,
        meaning: :unconfirmed(:choice(option.shown)),
      })
    }
  }

  if named.is_empty() { near_misses } else { named }
}

fn resembles(typed: Str, name: Str) -> Bool {
  name.starts_with(typed)
    or typed.starts_with(name)
    or (typed.size >= 3 and is_one_slip_apart(typed, name))
}

// A slip adds, drops or replaces a byte, or swaps two neighbors.
fn is_one_slip_apart(a: [u8], b: [u8]) -> Bool {
  var at = 0
  while at < a.size and at < b.size and a[at] == b[at] { at += 1 }
  (left, right) = (a[at..], b[at..])
  if left.is_empty() or right.is_empty() { return left.size + right.size == 1 }
  left[1..] == right
    or left == right[1..]
    or left[1..] == right[1..]
    or (left.size >= 2
      and right.size >= 2
      and left[0] == right[1]
      and left[1] == right[0]
      and left[2..] == right[2..])
}
