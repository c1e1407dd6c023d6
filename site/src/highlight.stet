// The highlighted words of a caption or the ruling. They're written between asterisks, in plain
// text, and `Highlighted` draws them.
import ./night { Night }
import ./record { Shop }

pub fn highlight(words: Str) -> Text { "*{words}*" }
pub fn highlight_count(count: Int) -> Text { highlight(count.with_commas()) }

// As in "the *baker*".
pub fn highlight_shop(night: Night, shop: Shop) -> Text {
  "the {highlight(night.street[shop].name)}"
}

// A highlight that names a shop takes that shop's colour.
pub view Highlighted(night: Night, text: Str) {
  for at, piece in text.split('*').list() key at {
    if at % 2 == 0 {
      "{piece}"
    } else if night.street.find_where(trade => trade.name == piece) is some(shop) {
      <b class="neon-{shop}">{piece}</b>
    } else {
      <strong>{piece}</strong>
    }
  }
}
