// Shares a connection's time between its lines and its calls. One line or turn can take a thousand
// times as long as another, so it's their time that's shared, and not their number.
//
// Each call that's owed an answer has a share, and the lines together have another. So readings and
// range questions, with all the work that they cause, leave a call at least a ninth of its pace.
//
// `may_read` and `next_call` decide what comes next, and `count_line` and `count_turn` are then
// told how long it took. A share that wasn't used, by the lines or a call, can't be saved for
// later.
part of dashboards

// How far the lines may get ahead of their share, so that even a few of the largest don't wait. No
// more than `lines_per_turn` in a row may be ahead, so that a short call needn't wait that long.
const lines_head_start = 250ms
const lines_per_turn = 32

// Calls take one turn each until they've used `short_call`, so that short ones keep their order.
// After that each goes on until it's a `slice` ahead. Large searches push each other out of the
// processor's cache, and take twice as long if they alternate.
const short_call = 1ms
const slice = 10ms

// Anything longer was a stall, such as a wait for a slow reader, and mustn't cost a long silence.
const longest_counted = 100ms

// Times count from when the dashboard last had no work.
data Schedule {
  last_turn: Id? = none,       // the call that had it
  baseline: Duration = 0s,     // A call that has used less than this counts on from here.
  lines_ahead: Duration = 0s,  // how much more than their share the lines have had
  lines_since_turn: Size = 0,
}

// The calls queue for their turns in the order of their `place`. One goes to the back when it
// opens, and again at each of its turns. `used` is the time that has counted against its share.
data Share { place: Int, used: Duration = 0s, has_replied: Bool = false }

// A call's first answer gets a double share, since its panel has nothing to show until then. Calls
// that only answer each new reading have just one turn to wait for, and get a quarter each.
fn Share.counted(self, took: Duration, replies: Bool) -> Duration {
  min(if replies { took * 4 } else if @has_replied { took } else { took / 2 }, longest_counted)
}

// Whether a line that has arrived comes before the next call's turn.
pub fn Dashboard.may_read(self) -> Bool {
  Schedule { lines_ahead, lines_since_turn, .. } = @schedule
  not @has_work()
    or lines_ahead < 0s
    or (lines_ahead < lines_head_start and lines_since_turn < lines_per_turn)
}

// The position of the call whose turn is next. The one at the back of the queue goes on with its
// slice. Otherwise it's the first in the queue that's due.
fn Dashboard.next_call(self) -> Size? {
  claim (result is not none) == @has_work()
  claim if result is some(next) { next < @calls.size and @is_owed(@calls[next]) }

  least = try @least_used()
  if @calls.find_max_by(open => open.share.place) is some(back)
      and @is_owed(@calls[back])
      and short_call < @calls[back].share.used < least + slice {
    return back
  }

  var first: Size? = none
  for n, open in @calls {
    invariant first is not none or every earlier in @calls[..n] { not @is_due(earlier, least) }

    if not @is_due(open, least) { continue }
    if first is not some(other) or open.share.place < @calls[other].share.place { first = n }
  }

  first
}

// Whether a call is owed an answer, and either is still short or has used the `least` time.
fn Dashboard.is_due(self, open: OpenCall, least: Duration) -> Bool {
  @is_owed(open) and open.share.used <= max(least, short_call)
}

// The least time that has counted against any call that's owed an answer.
fn Dashboard.least_used(self) -> Duration? {
  @calls.filter_map(open => if @is_owed(open) { open.share.used } else { none }).min()
}

fn Dashboard.place_at_back(self) -> Int {
  (@calls.max_by(open => open.share.place)?.share.place else 0) + 1
}

fn Dashboard.begin_turn(edit self, position: Size) {
  @schedule.last_turn = @calls[position].call.id
  @calls[position].share.place = @place_at_back()
}

// Counts the time that a line and its replies took while a call was waiting.
pub fn Dashboard.count_line(edit self, took: Duration) {
  @schedule.lines_ahead += min(took, longest_counted)
  @schedule.lines_since_turn += 1
}

// Counts the time that the last turn took. If it `replies`, that includes sending the reply.
pub fn Dashboard.count_turn(edit self, took: Duration, replies: Bool) {
  counted = @debit_call(took, replies)
  least = @least_used() else return @reset_schedule()
  @schedule.baseline = max(@schedule.baseline, least)
  @credit_lines(counted, replies)
}

// Counts the last turn against the call that had it, unless that has ended. Returns the time that
// the turn counts for.
fn Dashboard.debit_call(edit self, took: Duration, replies: Bool) -> Duration {
  edit open = @calls.first_where(open => @schedule.last_turn == open.call.id)
    else return min(took, longest_counted)
  counted = open.share.counted(took, replies)
  open.share.used = max(open.share.used, @schedule.baseline) + counted
  if replies { open.share.has_replied = true }
  counted
}

// The lines get what an average call does. One that has just been answered is no longer owed.
fn Dashboard.credit_lines(edit self, counted: Duration, replies: Bool) {
  sharers = @calls.count(open => @is_owed(open)) + if replies { 1 } else { 0 }
  @schedule.lines_ahead = max(@schedule.lines_ahead, 0s) - counted / sharers
  @schedule.lines_since_turn = 0
}

fn Dashboard.reset_schedule(edit self) {
  @schedule = Schedule {}
  for edit open in @calls { open.share.used = 0s }
}
