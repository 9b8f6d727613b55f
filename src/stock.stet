// The rules of stock keeping.
import ./page { max_key_size }

// An item's key. It's one word, so that it can stand in a line of input or output.
pub type Sku = Text where is_sku(it), "must be one printable word of at most 255 bytes"

fn is_sku(text: Str) -> Bool {
  1 <= text.size <= max_key_size
    and text.chars.all(c => not c.is_space() and not c.is_unsafe_to_print())
}

pub type Quantity = Int where it >= 0
pub type Edit = set(Quantity) | receive(Quantity) | sell(Quantity) | remove
pub data Transfer { from: Sku, to: Sku, count: Quantity } where from != to
pub type Refusal = unknown_item | not_enough(held: Quantity) | too_many

pub Refusal is Shown {
  fn text(self) -> Text {
    match self {
      :unknown_item => "no such item"
      :not_enough(held) => "only {held} in stock"
      :too_many => "the quantity would be too large"
    }
  }
}

// Returns what's held after the edit. An item that isn't listed holds none, which differs from 0.
pub fn Edit.apply(self, held: Quantity?) -> Quantity? {
  claim match self {
    :set(count) => succeeds and result == count
    :remove => fails == (held is none) and (fails or result is none)
    :receive(count) => {
      total = (held else 0) + count
      fails == (total > Int.max_value()) and (fails or result == total)
    }
    :sell(count) => {
      if held is some(before) and count <= before {
        succeeds and result == before - count
      } else {
        fails
      }
    }
  }

  // A sale never hands over goods that aren't there, or loses any.
  claim if self is :sell(count) and succeeds {
    held is some(before) and result is some(left) and left >= 0 and left + count == before
  }

  match (self, held) {
    (:set(count), _) | (:receive(count), none) => count
    (:receive(count), some(before)) => before.checked_add(count) else fail Refusal.too_many
    (:sell(count), some(before)) if count <= before => before - count
    (:sell(_), some(before)) => fail Refusal.not_enough(before)
    (:remove, some(_)) => none
    (:sell(_), none) | (:remove, none) => fail Refusal.unknown_item
  }
}
