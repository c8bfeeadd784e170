// Shares a connection's time between its lines and its calls. One line or turn can take a thousand
// times as long as another, so it's their time that's shared, and not their number.
//
// Each call that's owed an answer has a share, and the lines together have another. So readings and
// range questions, with all the work that they cause, leave a call at least a ninth of its pace.
part of dashboards

// How far the lines may get ahead of their share, so that even a few of the largest don't wait. No
// more than `lines_per_turn` in a row may be ahead, so that a short call needn't wait that long.
const lines_head_start = 250ms
const lines_per_turn = 32

// Calls take one turn each until they've used `short_call`, so that short ones keep their order.
// After that each goes on until it's a `slice` ahead. Large searches push each other out of the
// processor's cache, and take twice as long if they alternate.
const short_call = 1ms
const slice = 10ms

// Anything longer was a stall, such as a wait for a slow reader, and mustn't cost a long silence.
const longest_counted = 100ms

// Times count from when the dashboard last had no work.
data Shares {
  least_used: Duration = 0s,  // by the calls that are owed an answer
  lines_ahead: Duration = 0s,
  lines_since_turn: Size = 0,
}

// `used` is the time that has counted against a call's share.
data Share { used: Duration = 0s, has_replied: Bool = false }

// A call's first answer gets a double share, since its panel has nothing to show until then. Calls
// that only answer each new reading have just one turn to wait for, and get a quarter each.
fn Share.counted(self, took: Duration, replies: Bool) -> Duration {
  min(if replies { took * 4 } else if @has_replied { took } else { took / 2 }, longest_counted)
}

// Whether a line that has arrived comes before the next call's turn.
pub fn Dashboard.may_read(self) -> Bool {
  Shares { lines_ahead, lines_since_turn, .. } = @shares
  not @has_work()
    or lines_ahead < 0s
    or (lines_ahead < lines_head_start and lines_since_turn < lines_per_turn)
}

// The position of the call whose turn is next.
fn Dashboard.next_call(self) -> Size? {
  claim (result is not none) == @has_work()
  claim if result is some(next) { next < @calls.size and @is_owed(@calls[next]) }

  least = try @least_used()
  if @calls.last() is some(last)
      and @is_owed(last)
      and short_call < last.share.used < least + slice {
    return @calls.size - 1
  }

  @calls.find_where(open => @is_owed(open) and open.share.used <= max(least, short_call))
}

fn Dashboard.least_used(self) -> Duration? {
  @calls.filter_map(open => if @is_owed(open) { open.share.used } else { none }).min()
}

// Counts the time that a line and its replies took while a call was waiting.
pub fn Dashboard.count_line(edit self, took: Duration) {
  @shares.lines_ahead += min(took, longest_counted)
  @shares.lines_since_turn += 1
}

// Counts the time that the last call of `work` took, along with sending the reply that it returned.
// A share that wasn't used, by the lines or by a call, can't be saved for later.
pub fn Dashboard.count_turn(edit self, took: Duration, reply: Reply?) {
  var counted = min(took, longest_counted)
  if reply?.open != false and edit @calls.last() is some(open) {
    counted = open.share.counted(took, replies: reply is not none)
    open.share.used = max(open.share.used, @shares.least_used) + counted
    if reply is not none { open.share.has_replied = true }
  }

  least = @least_used() else {
    @shares = Shares {}
    for edit open in @calls { open.share.used = 0s }
    return
  }

  // The lines get what an average call does. One that has just been answered is no longer owed.
  sharers = @calls.count(open => @is_owed(open)) + if reply is none { 0 } else { 1 }
  @shares = Shares {
    least_used: max(@shares.least_used, least),
    lines_ahead: max(@shares.lines_ahead, 0s) - counted / sharers,
  }
}
