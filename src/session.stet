// Runs requests against a store, a batch at a time, and confirms each batch once it's durable.
import io
import ./input { Input }
import ./requests { Request }
import ./stock { Edit, Refusal, Sku }
import ./store { Store }

pub type Count = Int where it >= 1

pub data Settings {
  batch: Count = 4096,  // commit at most this many lines together
}

type Session {
  store: Store,
  settings: Settings,
  input: Input = Input(),
  line_number: Int = 1,  // of the first line that's still in `input`
  replies: Text = "",    // These aren't printed until what they say is durable.
  has_refused: Bool = false,
}

// Runs the requests on standard input, and returns false if any was refused.
pub fn run(take store: Store, settings: Settings) -> Bool {
  var session = Session { store, settings }
  while not session.input.is_finished() {
    session.input.wait_for_line()
    session.input.collect(settings.batch)
    session.store.advance_to(Clock.now())
    session.answer_batch()
    session.confirm()
  }

  not session.has_refused
}

fn Session.answer_batch(edit self) {
  for _ in 0..@settings.batch {
    line = @input.lines.pop_front() else return
    request = requests.parse(line) catch mistake {
      @refuse(@line_number, mistake.message)
      none
    }

    if request is some(asked) { @answer(asked) }
    @line_number += 1
  }
}

fn Session.answer(edit self, request: Request) {
  match request {
    :change(key, change) => @change_item(key, change)
    :get(key) => @reply_with_item(key, @store.get(key))
  }
}

fn Session.change_item(edit self, key: Sku, change: Edit) {
  before = @store.get(key)
  after = change.apply(before) catch refusal { return @refuse(@line_number, "{refusal}") }
  @store.set(key, after)
  @reply_with_item(key, after)
}

fn Session.reply_with_item(edit self, key: Sku, held: Int?) {
  match held {
    some(quantity) => @replies.add("{@line_number}: ok {key} {quantity}\n")
    none => @replies.add("{@line_number}: ok {key} none\n")
  }
}

fn Session.refuse(edit self, line_number: Int, reason: Str) {
  @replies.add("{line_number}: refused: {reason}\n")
  @has_refused = true
}

fn Session.confirm(edit self) {
  @store.commit()
  if not @replies.is_empty() { io.write_stdout(@replies) }
  @replies.clear()
}
