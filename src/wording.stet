// Numbers and lists of elements, as the screen words them.
import ./elements { symbol }
import ./tally { Amount }

pub fn with_commas(count: i128) -> Text { count.text().with_commas() }

pub fn counted(count: i128, noun: Str) -> Text {
  "{with_commas(count)} {noun}{if count == 1 { "" } else { "s" }}"
}

// As in "C, H or O".
pub fn any_of(amounts: [Amount]) -> Text {
  symbols = amounts.map(amount => symbol(amount.element))
  if symbols.size <= 2 { return symbols.join(" or ") }
  "{symbols[..symbols.size - 1].join(", ")} or {symbols[symbols.size - 1]}"
}
