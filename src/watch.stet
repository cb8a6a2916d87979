// Adds bytes and time to a slot's rules: when to send, when to repeat, and when to stop waiting.
import ./protocol
import ./recognizer { Recognizer }
import ./slot { Notice, Slot }

const key_interval = 100ms
const retry_interval = 250ms
const silence_limit = 5s
const stall_limit = 30s

// `unanswered` and `unchanged` grow by one interval for each repeat, and not by the clock. So time
// in which the station itself was held up, and asked nothing, isn't counted against the unit.
pub type Watch {
  pub slot: Slot = Slot.new(),
  pub readonly repeat_at: MonotonicTime = MonotonicTime.distant_past(),
  recognizer: Recognizer = Recognizer.new(),
  message: Text = "",
  unanswered: Duration = 0s,
  unchanged: Duration = 0s,
}

pub fn Watch.new() -> Watch { Watch {} }

// Even bytes that can't be read show that the unit hasn't hung.
pub fn Watch.hear(edit self, bytes: [u8]) -> List<Notice> {
  if not bytes.is_empty() { @unanswered = 0s }
  @recognizer.read(bytes).flat_map(heard => @slot.hear(heard))
}

// Counts a wait that has run out. Call this before `message_due`.
pub fn Watch.check_time(edit self, now: MonotonicTime) -> Notice? {
  if now < @repeat_at or @unanswered >= silence_limit { return none }
  was_stalled = @unchanged >= stall_limit
  @unanswered += @interval()
  @unchanged += @interval()
  if @unanswered >= silence_limit {
    @unchanged = 0s
    return @slot.fall_silent()
  }

  if @unchanged >= stall_limit and not was_stalled and not @slot.is_done() {
    :stalled
  } else {
    none
  }
}

// Returns what to send now, if it's new or due to be repeated.
pub fn Watch.message_due(edit self, now: MonotonicTime) -> Text? {
  var message = ""
  if @slot.presses_key() { message.push(protocol.menu_key) }
  message.add(@slot.command().frame())
  if message == @message and now < @repeat_at { return none }
  if message != @message { @unchanged = 0s }
  @message = message
  @repeat_at = now + @interval()
  message
}

fn Watch.interval(self) -> Duration {
  if @slot.presses_key() { key_interval } else { retry_interval }
}
