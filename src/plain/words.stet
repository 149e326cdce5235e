// What it means to match by words, with no shortcuts. The tests and `check` compare with this.
import unicode
import ../books { Book }
import ./nodes { Nodes }
import ./tree

// `is_last_whole` is true if a separator follows the last word.
pub data Words { list: List<Text>, is_last_whole: Bool }

pub fn Words.of(text: Str) -> Words {
  var bare = ""
  for letter in unicode.nfd(books.plain_key_of(text)).chars {
    if letter is not '\u{300}'..='\u{36f}' | '\'' | '’' { bare.push_char(letter) }
  }

  composed = unicode.nfc(bare)
  parts = unicode.split_where(composed, letter => not "LMN".has(unicode.category(letter).label[0]))
  Words {
    list: parts.filter(part => part != "").map(part => "{part}"),
    is_last_whole: parts.last() == "",
  }
}

pub fn Words.matches(self, title: Str) -> Bool {
  if @list.is_empty() { return true }
  (held, last) = (Words.of(title).list, @list.size - 1)
  for start in 0..held.size - last {
    word = held[start + last]
    if held[start..][..last] == @list[..last]
        and (if @is_last_whole { word == @list[last] } else { word.starts_with(@list[last]) }) {
      return true
    }
  }

  false
}

// Returns every book that matches, best first.
pub fn scan(held: Nodes, typed: Str) -> List<Book> {
  wanted = Words.of(typed)
  tree.scan(held, "").filter(book => wanted.matches(book.title))
}

pub fn find(held: Nodes, typed: Str) -> List<Book> {
  scan(held, typed).first_items(held.settings.places)
}
