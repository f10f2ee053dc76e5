// Reads the stock that the seller wants to look up, from the lists in --coming and --stock.

import ./cooler { Cooler }
import ./stock { Stock }

pub data Mistake { message: Text }

pub fn read_stock(cooler: Cooler, coming: Str?, on_hand: Str?) -> Stock {
  claim if succeeds { cooler.can_hold(result) }

  due = read_counts("--coming", coming, cooler.lead_time, "each week of lead time")
  wedges = read_counts("--stock", on_hand, cooler.shelf_life - 1, "each age on the card")
  stock = due + wedges
  misfit = cooler.misfit(stock) else return stock
  fail Mistake {
    message: match misfit {
      :cut_out_of_turn => "--stock has a cut wheel beside older wedges, which would have sold first"
      :overfills => "that much cheese would overfill the cooler, this week or when a delivery comes"
    },
  }
}

fn read_counts(option: Str, list: Str?, columns: Size, meaning: Str) -> List<Size> {
  claim if succeeds { result.size == columns }

  if columns == 0 {
    if list is none { return [] }
    fail Mistake { message: "{option} can't be given, since this card has no columns for it" }
  }

  text = list else fail Mistake { message: "{option} is needed to look up a line" }
  parts = text.split(',').map(part => part.trim())
  if parts.size != columns or not parts.all(part => is_whole_number(part)) {
    numbers = columns.with_noun("whole number", "whole numbers, parted by commas")
    fail Mistake { message: "{option} must list {numbers}: one for {meaning}" }
  }

  parts.map(part => {
    read_size(part) else fail Mistake { message: "{option} would overfill any cooler" }
  })
}

fn is_whole_number(text: Str) -> Bool {
  not text.is_empty() and text.bytes.all(byte => byte.is_digit())
}

fn read_size(digits: Str) -> Size? { Size.of(try digits.parse_digits(10)) }
