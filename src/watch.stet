// Adds bytes and time to a slot's rules: when to send, when to repeat, and when to stop waiting.
import ./protocol
import ./recognizer { Heard, Recognizer }
import ./slot { Notice, Slot, number_held, reports_number }

const key_interval = 100ms
const retry_interval = 250ms
const silence_limit = 5s
const stall_limit = 30s
const look_interval = 50ms

// Any longer between two looks at the clock, and the station was held up.
const max_look_gap = 150ms
const terminal_buffer_size = 4095  // A terminal keeps at least this much, and may drop the rest.

// `unanswered` and `unchanged` grow by one interval for each repeat, so time in which the station
// itself was held up, and asked nothing, isn't counted against the unit. The clock only caps
// `unanswered`, at the time since the last byte. Counting repeats would drift too far over a long
// time limit, so a unit's time goes by the clock alone.
pub type Watch {
  pub slot: Slot = Slot.new(),
  repeat_at: MonotonicTime = MonotonicTime.distant_past(),
  pub readonly is_silent: Bool = false,  // Noise doesn't end this.
  pub readonly is_paused: Bool = false,
  recognizer: Recognizer = Recognizer.new(),
  message: Text = "",
  unanswered: Duration = 0s,
  unchanged: Duration = 0s,
  time_limit: Duration?,
  looked_at: MonotonicTime = MonotonicTime.distant_past(),
  heard_at: MonotonicTime = MonotonicTime.distant_past(),  // when the last byte was read
}

pub fn Watch.new(time_limit: Duration? = none) -> Watch { Watch { time_limit } }

// Takes in what was printed before the station started. Only its last boot counts, since the unit
// of any other may be long gone, but every number that's shown or written there is reported.
pub fn Watch.catch_up(edit self, backlog: [u8], now: MonotonicTime) -> List<Notice> {
  claim @slot.number_to_write() is none or @slot.number_to_write() == (old @slot).number_to_write()
  claim last Recognizer.read(_, given) returned recognized
    and given == backlog
    and every heard in recognized { reports_number(result, heard) }

  claim @heard_at == now

  @heard_at = now
  var notices = List<Notice>()
  found = @recognizer.read(backlog)
  for heard in found {
    if @slot.boot.is_ended_by(heard) { @forget_unit(edit notices) }
    notices.append(@slot.hear(heard))
  }

  // If the terminal filled up, even the last boot may be an old one. Answers from a menu were meant
  // for an earlier station, and a unit that's still there will answer again.
  if backlog.size >= terminal_buffer_size or found.all(heard => is_from_menu(heard)) {
    @forget_unit(edit notices)
  }

  notices
}

fn is_from_menu(heard: Heard) -> Bool {
  heard is :reply(reply) and reply.says is :in_menu(_) | :passed(_) | :failed(_) | :written(_)
}

fn Watch.forget_unit(edit self, edit notices: List<Notice>) {
  @slot = Slot.new()
  notices.retain(notice => notice is :holds(_, _))
}

// Drops any unit. From now on nothing is sent, and only the numbers that a unit shows, or says it
// has written, are reported.
pub fn Watch.pause(edit self) {
  claim @is_paused and identical(@slot, Slot.new())

  (@slot, @is_paused, @repeat_at) = (Slot.new(), true, MonotonicTime.distant_future())
}

// The recognizer is kept, since it may be partway through a number.
pub fn Watch.retest(edit self) {
  claim not @is_paused and identical(@slot, Slot.for_retest()) and @time_limit == old @time_limit

  self = Watch { slot: Slot.for_retest(), recognizer: @recognizer, time_limit: @time_limit }
}

// Takes in the time that has passed and the bytes that came in it, if any. Call this before each
// `message_due`.
pub fn Watch.take_in(edit self, bytes: [u8], clock: fn() -> MonotonicTime) -> List<Notice> {
  // The time so far is counted first, since it isn't a new arrival's.
  @look_at_clock(clock())
  var notices = @hear(bytes)

  // The clock is read again, since a wait may have run out while a flood of bytes was heard.
  notices.append(@check_for_hang(clock()))

  // Any other verdict that's due comes before this one.
  if @check_time_limit() is some(notice) { notices.push(notice) }
  notices
}

// Adds the time since the last look to the unit's, unless the station was held up in it.
fn Watch.look_at_clock(edit self, now: MonotonicTime) {
  claim @slot.number_to_write() == (old @slot).number_to_write()
  claim if @is_paused { identical(@slot, old @slot) }

  // Only time that has passed is counted, and only once. None is if the station was held up.
  claim before Slot.spend(_, time) { time == now - old @looked_at }
  claim Slot.spend.calls.size
    == if now - old @looked_at <= 150ms and not @is_paused { 1 } else { 0 }
  claim @looked_at == now

  gap = now - @looked_at
  if gap <= max_look_gap and not @is_paused { @slot.spend(gap) }
  @looked_at = now
}

// Even bytes that can't be read show that the unit hasn't hung.
fn Watch.hear(edit self, bytes: [u8]) -> List<Notice> {
  claim if not bytes.is_empty() { @unanswered == 0s and @heard_at == @looked_at }
  claim @slot.number_to_write() is none or @slot.number_to_write() == (old @slot).number_to_write()

  // Every number that's recognized in these bytes is reported.
  claim last Recognizer.read(_, given) returned recognized
    and given == bytes
    and every heard in recognized { reports_number(result, heard) }

  // During a pause, nothing else is.
  claim if @is_paused {
    identical(@slot, old @slot) and result.all(notice => notice is :holds(_, _))
  }

  // Otherwise the slot hears all of it, in order, and the notices are just the slot's.
  claim last Recognizer.read returned recognized
    and Slot.hear.calls.size == if @is_paused { 0 } else { recognized.size }

  claim before Slot.hear(_, heard) {
    last Recognizer.read returned recognized and recognized.get(Slot.hear.calls.size) == heard
  }

  claim every Slot.hear(_, _) returned notices {
    every notice in notices { result.has(notice) }
  }

  claim every notice in result {
    @is_paused or any Slot.hear(_, _) returned notices { notices.has(notice) }
  }

  if not bytes.is_empty() { (@unanswered, @heard_at) = (0s, @looked_at) }
  found = @recognizer.read(bytes)
  if @is_silent and found.first() is some(first) {
    @is_silent = false
    if not @is_paused { @slot.end_silence(first) }
  }

  if @is_paused { return found.filter_map(heard => number_held(heard)) }
  was_busy = @slot.is_busy()
  notices = found.flat_map(heard => @slot.hear(heard))
  is_taken_up = notices.any(notice => notice is :arrived(_)) or (@slot.is_busy() and not was_busy)
  if is_taken_up { @unchanged = 0s }
  notices
}

// Counts a wait that has run out toward a hang, and toward the warning of no progress.
fn Watch.check_for_hang(edit self, now: MonotonicTime) -> List<Notice> {
  claim @slot.number_to_write() is none or @slot.number_to_write() == (old @slot).number_to_write()

  // However long the station was held up, that counts as one question, and a hang takes 5 s of
  // them.
  claim @unanswered <= old @unanswered + 250ms
  claim if result.any(notice => notice is :finished(_)) { @unanswered >= 5s }

  // By the clock too, nothing is made of a silence until it has lasted five full seconds.
  claim before Slot.fall_silent(_) { now - old @heard_at >= 5s }

  // At five seconds the slot decides, and until then time gives no verdict and changes no slot.
  claim if old @unanswered < 5s and @unanswered >= 5s {
    last Slot.fall_silent returned notices and result == notices
  } else {
    identical(@slot, old @slot) and result.all(notice => notice is :stalled)
  }

  claim if @is_paused or (old @slot).is_slow_boot() {
    result.is_empty() and identical(@slot, old @slot)
  }

  if @is_paused or now < @repeat_at or @unanswered >= silence_limit { return [] }
  was_stalled = @unchanged >= stall_limit
  @unchanged += @interval()

  // The last byte may have come partway through this wait.
  @unanswered = min(@unanswered + @interval(), now - @heard_at)
  if @unanswered >= silence_limit {
    (@unchanged, @is_silent) = (0s, true)
    return @slot.fall_silent()
  }

  if @unchanged >= stall_limit and not was_stalled and not @slot.is_done() {
    [:stalled]
  } else {
    []
  }
}

fn Watch.check_time_limit(edit self) -> Notice? {
  claim if @is_paused or @time_limit is none {
    result is none
  } else {
    last Slot.check_time_limit(_, limit) returned notice
      and limit == @time_limit
      and result == notice
  }

  claim if result is none { identical(self, old self) } else { @slot.is_done() }

  if @is_paused { return none }
  @slot.check_time_limit(try @time_limit)
}

// Returns when to stop waiting for the console.
pub fn Watch.wake_at(self) -> MonotonicTime {
  is_timing = @time_limit is not none and @slot.is_busy()
  if is_timing { min(@repeat_at, @looked_at + look_interval) } else { @repeat_at }
}

// Returns what to send now, if it's new or due to be repeated.
pub fn Watch.message_due(edit self, now: MonotonicTime) -> Text? {
  // What's sent is the slot's command, after the key if the slot is pressing it.
  claim identical(@slot, old @slot)
  claim if result is some(sent) {
    key: [u8] = if @slot.presses_key() { [0x1b] } else { [] }
    sent.bytes == key + @slot.command().frame().bytes
  }

  // It's repeated every 100 ms while the key is pressed, and otherwise every 250 ms, until a pause.
  claim if @is_paused { result is none } else if now >= old @repeat_at { result is not none }
  claim if result is not none {
    @repeat_at == now + if @slot.presses_key() { 100ms } else { 250ms }
  }

  if @is_paused { return none }
  var message = ""
  if @slot.presses_key() { message.push(protocol.menu_key) }
  message.add(@slot.command().frame())
  if message == @message and now < @repeat_at { return none }
  if message != @message { @unchanged = 0s }
  @message = message
  @repeat_at = now + @interval()
  message
}

fn Watch.interval(self) -> Duration {
  if @slot.presses_key() { key_interval } else { retry_interval }
}
