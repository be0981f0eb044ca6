// The form in which phrases and slips are compared, so that case and spacing don't matter.

import unicode

// `offsets[i]` is where the character at `text[i]` starts in the original. There's one more offset
// for the end.
pub data Folded { text: Text, offsets: List<Size> }

// Folds case, drops characters that can't be seen, and turns a hyphen or a run of whitespace into
// one space. A blank line becomes a line break, which no phrase holds, so a phrase can wrap but
// can't join two paragraphs.
pub fn fold(original: Str) -> Folded {
  var text = "", offsets = List<Size>(), rest = original
  loop {
    offset = original.size - rest.size
    if after_wrapping_hyphen(rest) is some(wrap) and not text.ends_with(" ") { rest = wrap }
    (blank, after) = split_blank(rest)
    if blank.is_empty() {
      text.push_char(fold_char(rest.next_char() else break))
    } else {
      has_space = blank.chars.any(char => char.is_space())
      if has_space {
        text.push(if blank.count("\n") > 1 { '\n' } else { ' ' })
      }

      rest = after
    }

    offsets.grow_to(text.size, offset)
  }

  offsets.push(original.size)
  Folded { text, offsets }
}

// Where a line ends in the middle of "sub-limit", the hyphen and the line break are one space.
fn after_wrapping_hyphen(text: Str) -> Str? {
  var rest = text
  if is_hyphen(try rest.next_char()) and split_blank(rest).0.has('\n') { rest } else { none }
}

fn split_blank(text: Str) -> (Str, Str) {
  unicode.split_prefix_where(text, char => char.is_space() or is_unseen(char))
}

fn is_unseen(char: Char) -> Bool { char > '\u{7f}' and unicode.is_default_ignorable(char) }

fn is_hyphen(char: Char) -> Bool { char is '-' | '\u{2010}'..='\u{2013}' }

fn fold_char(char: Char) -> Char {
  match char {
    _ if is_hyphen(char) => ' '
    '’' => '\''
    else => unicode.fold_char(char)
  }
}
