// The lines that `run` accepts.
import ./stock { Edit, Quantity, Sku, Transfer }

pub type Request =
  | change(Sku, Edit)
  | transfer(Transfer)
  | get(Sku)
  | job(JobRequest)
  | wait
  | ranges

// Asks for a split or a join. Unless a split is at a key, the engine picks the key.
pub type JobRequest = split_largest | split_holding(List<u8>) | split_at(List<u8>) | join(List<u8>)

pub table Mistake | message: Str {
  not_utf8        | "the line isn't UTF-8"
  unknown         | "not a request"
  bad_key         | "a key is one printable word of at most 255 bytes"
  bad_quantity    | "a quantity is a whole number from 0 to 9223372036854775807"
  same_keys       | "the two keys are the same"
  unfinished      | "the input ends in the middle of a line"
}

// Reads a line with its line break. Returns none for a blank line or a comment.
pub fn parse(line: [u8]) -> Request? {
  if line.trim().is_empty() or line.trim().starts_with("#") { return none }

  // If the sender died, "set masa 12" may be all that came of "set masa 1200".
  if not line.ends_with("\n") { fail Mistake.unfinished }

  text = line.utf8() else fail Mistake.not_utf8
  match text.words().list() {
    ["set", key, count] => :change(parse_key(key), :set(parse_quantity(count)))
    ["receive", key, count] => :change(parse_key(key), :receive(parse_quantity(count)))
    ["sell", key, count] => :change(parse_key(key), :sell(parse_quantity(count)))
    ["remove", key] => :change(parse_key(key), :remove)
    ["transfer", from, to, count] => {
      :transfer(transfer(parse_key(from), parse_key(to), parse_quantity(count)))
    }
    ["get", key] => :get(parse_key(key))
    ["split"] => :job(:split_largest)
    ["split", "holding", key] => :job(:split_holding(parse_key(key).into_bytes()))
    ["split", "at", key] => :job(:split_at(parse_key(key).into_bytes()))
    ["join", key] => :job(:join(parse_key(key).into_bytes()))
    ["wait"] => :wait
    ["ranges"] => :ranges
    else => fail Mistake.unknown
  }
}

fn transfer(take from: Sku, take to: Sku, count: Quantity) -> Transfer {
  if from == to { fail Mistake.same_keys }
  Transfer { from, to, count }
}

fn parse_key(word: Str) -> Sku { Sku.of(word) else fail Mistake.bad_key }

fn parse_quantity(word: Str) -> Quantity { word.parse_digits(10) else fail Mistake.bad_quantity }
