// Runs requests against a store. Each round answers a batch of lines, confirms them once they're
// durable, and then takes one step of any split or join.
import io
import ./editor_lock { EditorLock }
import ./input { Input }
import ./options { Options }
import ./report
import ./requests { JobRequest, Request }
import ./stock { Edit, Refusal, Sku, Transfer }
import ./store { Assignment, NoNewFile, Obstacle, Plan, Store, ends_run }
import ./traffic { half_life }

// A label begins each reply. It's the number of the line that asked, or "auto".
data Ticket { label: Text, request: JobRequest }

fn Ticket.is_automatic(self) -> Bool { @label == automatic_label }

// The job that's being copied. `waits` counts the rounds in which it held an edit back.
data Running { ticket: Ticket, title: Text, waits: Int = 0 }

const automatic_label = "auto"

// How long a run leaves an automatic job alone after it has failed.
const retry_delay = 10m

// How often a run looks whether the readers that delayed its work have ended.
const look_interval = 1s

type Session {
  store: Store,
  options: Options,
  input: Input,
  line_number: Int = 1,  // of the first line that's still in `input`
  queue: Deque<Ticket> = Deque(),
  running: Running? = none,
  postponed: Map<JobRequest, MonotonicTime> = Map(),  // when each may be tried again
  next_look: MonotonicTime? = none,
  replies: Text = "",  // These aren't printed until what they say is durable.
  has_refused: Bool = false,
}

// Runs the requests on standard input, and returns false if any was refused.
pub fn run(take store: Store, options: Options) -> Bool {
  var session = Session { store, options, input: Input() }
  session.run_to_end()
}

// Runs one job by itself, and returns false if it was refused.
pub fn run_job(take store: Store, options: Options, job: JobRequest) -> Bool {
  var session = Session { store, options, input: Input.empty() }
  session.answer(:job(job))
  session.run_to_end()
}

fn Session.run_to_end(edit self) -> Bool {
  // No reply is printed until every edit so far has been followed by a commit that succeeded.
  claim before io.write_stdout(_) {
    after Store.set_together returned _ { Store.commit returned _ }
  }

  // Nor is one printed unless the store was still in its place after that commit.
  claim before io.write_stdout(_) {
    after io.save returned _ { EditorLock.check returned _ }
  }

  loop {
    if not @has_work() {
      if @input.is_finished() { break }
      @input.wait_for_line(@patience())
    }

    @input.collect(@options.batch)
    @store.advance_to(Clock.now())

    @answer_batch()
    @confirm()
    @store.resume_removals()
    was_shrinking = @store.is_shrinking()
    @work()
    @confirm()

    // However many readers end, `wait` and the next job get a round that has no shrinking.
    if not was_shrinking { @resume_shrinking() }
  }

  @store.check_folder()
  not @has_refused
}

fn Session.resume_shrinking(edit self) {
  now = Clock.monotonic()
  if @next_look is some(due) and now < due { return }

  @store.resume_shrinking()
  @next_look = now + look_interval
}

// The job that the files call for now. It's never queued, since the next batch may change that.
fn Session.automatic_job(self) -> Ticket? {
  request = try @options.limits()?.next_job(@store.catalog, @postponed.keys())
  Ticket { label: automatic_label, request }
}

// How long to wait for input. By then, some files may have gone quiet, or a job may be due.
fn Session.patience(self) -> Duration {
  if @store.has_delayed_work() or @store.has_abandoned_files() { return look_interval }

  due = @postponed.values().min() else return half_life

  // Even an overdue retry leaves time to notice a line, or the end of the input.
  min(max(due - Clock.monotonic(), 1s), half_life)
}

fn Session.has_work(self) -> Bool {
  @store.has_work() or not @queue.is_empty() or @automatic_job() is not none
}

// Answers lines in order. It stops at one that has to wait, and after a job, so that it can start.
fn Session.answer_batch(edit self) {
  for _ in 0..@options.batch {
    request = requests.parse(@input.lines.first() else return) catch mistake {
      @refuse("{@line_number}", mistake.message)
      none
    }

    if request is some(asked) {
      if @holds_back(asked) { return }
      @answer(asked)
    }

    @input.lines.pop_front()
    @line_number += 1
    if request is some(:job(_)) { return }
  }
}

fn Session.holds_back(edit self, request: Request) -> Bool {
  is_slowed = match request {
    :change(key, _) => not @store.admits_edit(key)
    :transfer(wanted) => not @store.admits_edit(wanted.from) or not @store.admits_edit(wanted.to)
    :get(_) | :job(_) | :wait | :ranges => false
  }

  if is_slowed and edit @running is some(running) { running.waits += 1 }
  is_slowed or (request is :wait and @has_work())
}

fn Session.answer(edit self, request: Request) {
  match request {
    :change(key, change) => @change_item(key, change)
    :transfer(wanted) => @transfer(wanted)
    :get(key) => @reply_with_item(key, @store.get(key))
    :job(job) => @queue.push_back(Ticket { label: "{@line_number}", request: job })
    :wait => {
      @refuse_dropped_job()
      @replies.add("{@line_number}: ok\n")
    }
    :ranges => {
      @store.commit()
      @replies.add("{@line_number}: ok\n")
      for row in report.ranges(@store.catalog).lines() { @replies.add("  {row}\n") }
    }
  }
}

fn Session.change_item(edit self, key: Sku, change: Edit) {
  // It stores only what the edit makes of this item's quantity, and so nothing if that's refused.
  claim before Store.set(_, stored_key, value) {
    stored_key == key.bytes
      and any Store.get(_, asked) returned held {
        asked == key.bytes
          and any Edit.apply(applied, from) returned to {
            applied == change and from == held and to == value
          }
      }
  }

  claim if succeeds {
    after Edit.apply returned _ { Store.set returned _ }
  }

  before = @store.get(key)
  after = change.apply(before) catch refusal { return @refuse("{@line_number}", "{refusal}") }

  @store.set(key, after)
  @reply_with_item(key, after)
}

fn Session.transfer(edit self, wanted: Transfer) {
  // One item loses just what the other gains, which is what was asked for, and was in stock.
  claim before Store.set_together(_, assignments) {
    assignments is [giver, taker]
      and giver.key == wanted.from.bytes
      and taker.key == wanted.to.bytes
      and giver.key != taker.key
      and giver.value is some(left)
      and taker.value is some(total)
      and left >= 0
      and any Store.get(_, asked) returned held {
        asked == giver.key and held == left + wanted.count
      }
      and any Store.get(_, asked) returned held {
        asked == taker.key and (held else 0) == total - wanted.count
      }
  }

  // It's made once, or else refused, which is only for lack of stock or too large a quantity.
  claim Store.set_together.calls.size <= 1
  claim if succeeds { (Store.set_together returned _) != (Session.refuse called) }
  claim before Session.refuse(_, _, _) {
    any Store.get(_, asked) returned held {
      (asked == wanted.from.bytes and (held else -1) < wanted.count)
        or (asked == wanted.to.bytes and (held else 0) + wanted.count > Int.max_value())
    }
  }

  Transfer { from, to, count } = wanted
  outcome = {
    (Edit.sell(count).apply(@store.get(from)), Edit.receive(count).apply(@store.get(to)))
  } catch Refusal(refusal) {
    return @refuse("{@line_number}", "{refusal}")
  }

  (some(left), some(total)) = outcome else panic("only `remove` unlists an item")

  // allow(slow-guard): it's a binary search of the ranges for each key.
  @store.set_together([
    Assignment { key: from.bytes, value: left },
    Assignment { key: to.bytes, value: total },
  ])

  @replies.add("{@line_number}: ok {from} {left} {to} {total}\n")
}

fn Session.reply_with_item(edit self, key: Sku, held: Int?) {
  match held {
    some(quantity) => @replies.add("{@line_number}: ok {key} {quantity}\n")
    none => @replies.add("{@line_number}: ok {key} none\n")
  }
}

// Takes a step of the store's work, or else starts the next job.
fn Session.work(edit self) {
  if not @store.has_work() {
    return @start(@queue.pop_front() else @automatic_job() else return @release_due_jobs())
  }

  switch = @store.step(@options.step) else return
  Running { ticket, title, waits } = @running.take() else panic("`start` began the job")
  @replies.add("{ticket.label}: ok {title}: {report.effort(switch, waits)}\n")
}

// This is only for a round that had no work. Otherwise two jobs that are slow to fail could
// alternate forever, and `wait` would never end. Nor does the end of the input wait for a retry.
fn Session.release_due_jobs(edit self) {
  if @input.is_finished() { return }

  now = Clock.monotonic()
  @postponed.retain((_, due) => now < due)
}

fn Session.start(edit self, ticket: Ticket) {
  plan = @start_job(ticket) catch e {
    reason = match e {
      Obstacle(obstacle) => copy obstacle.message
      NoNewFile(failure) => "can't make the new file: {failure.cause.unquoted()}"
      else => {
        if ends_run(@store.fault_of(() => fail e), ticket.is_automatic()) { fail e }
        "{e}"
      }
    }

    return @refuse_job(ticket, reason)
  }

  title = report.plan(@store.catalog, plan)
  @replies.add("{ticket.label}: started {title}\n")
  @running = Running { ticket, title }
}

fn Session.start_job(edit self, ticket: Ticket) -> Plan {
  cut = match ticket.request {
    // allow(slow-guard): it's one pass over the ranges for each join.
    :join(key) => return @store.start_join(key, ticket.is_automatic())
    :split_at(key) => copy key
    :split_holding(key) => @store.dividing_key(@store.catalog.ownership.owner(key))
    :split_largest => @store.dividing_key(@store.catalog.largest_file())
  }

  // allow(slow-guard): it's one pass over the ranges for each split.
  @store.start_split(cut, @options.to, ticket.is_automatic())
}

fn Session.refuse(edit self, label: Str, reason: Str) {
  @replies.add("{label}: refused: {reason}\n")
  @has_refused = true
}

fn Session.refuse_job(edit self, ticket: Ticket, reason: Str) {
  @refuse(ticket.label, reason)
  if ticket.is_automatic() { @postponed[ticket.request] = Clock.monotonic() + retry_delay }
}

fn Session.refuse_dropped_job(edit self) {
  running = @running else return
  reason = match @store.take_drop_reason() {
    none => return
    :no_room(cause) => "no room to {running.title}: {cause.unquoted()}"
    :trouble(message) => copy message
  }

  @refuse_job(running.ticket, reason)
  @running = none
}

fn Session.confirm(edit self) {
  @store.commit()
  @refuse_dropped_job()
  if @replies.is_empty() { return }

  @store.check_folder()
  io.write_stdout(@replies)
  @replies.clear()
}
