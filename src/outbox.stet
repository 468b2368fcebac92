// What one player has yet to be sent, and the rules for those who read slowly: which chatter they
// miss, and when they're disconnected.
import rate_limit { Bucket, BucketLimit }
import ./notice { Notice }

// Chatter is counted apart from all other notices, so that it never takes up their room.
pub const max_essential_size = 256 << 10  // A player who falls further behind is disconnected.
pub const max_chatter_size = 64 << 10     // A player who falls further behind misses some.

// How many bytes of chatter one player may be sent. Nothing can overtake what's already in their
// socket, and we can't tell how much of that they've read, so everyone is taken for a slow reader.
// At 5 KB a second, a whole burst takes 2.5 s. Ordinary chatter has to fit: 30 remarks at once and
// then two a second, at up to 340 bytes each.
const chatter_pace = BucketLimit { burst: 12 << 10, n: 1 << 10, per: 1s }

const too_slow = "Sorry, you fell too far behind.\n"

// All that was waiting in an outbox. If `is_last` is set, the connection ends once it's sent.
pub data Batch { text: Text, is_last: Bool }

pub type Outbox {
  pub readonly text: Text = "",
  is_last: Bool = false,
  chatter_size: Size = 0,     // how much of the text is chatter
  chatter_allowance: Bucket,  // how much more may be added for now, even once the text is taken
}
  // Nobody is cut off until they're 256 KiB behind, even if their socket holds nothing but chatter.
  claim if @is_last { @essential_size() - too_slow.size >= 256 << 10 }
  claim @chatter_size <= max_chatter_size
  claim @essential_size() >= 0
  // Once it's full, nothing is added but chatter, or the one line that ends it.
  claim every method {
    last_line_size = if @is_last and not old @is_last { too_slow.size } else { 0 }
    (old self).leeway() > 0 or @essential_size() <= (old self).essential_size() + last_line_size
  }

// How much of the text isn't chatter.
spec fn Outbox.essential_size(self) -> Int { @text.size - @chatter_size }

// How many more bytes would fill it, after which any notice but chatter disconnects the player.
pub spec fn Outbox.leeway(self) -> Int {
  if @is_last { -1 } else { max_essential_size - @essential_size() }
}

pub fn Outbox.new(now: MonotonicTime) -> Outbox {
  Outbox { chatter_allowance: Bucket.full(chatter_pace, now) }
}

// Nothing follows the last line, and chatter needs both room and allowance. This is apart from
// `add` because editing an outbox copies it, which a flood shouldn't cause for what it can't add.
pub fn Outbox.skips(self, notice: Notice, now: MonotonicTime) -> Bool {
  if @is_last { return true }
  if not notice.is_chatter { return false }
  size = notice.text.size + 1
  @chatter_size + size > max_chatter_size or size > @chatter_allowance.remaining(chatter_pace, now)
}

pub fn Outbox.add(edit self, notice: Notice, now: MonotonicTime) {
  proved require not @skips(notice, now)

  claim @is_last == (not notice.is_chatter and (old self).leeway() <= 0)
  claim @text.size == old @text.size + if @is_last { too_slow.size } else { notice.text.size + 1 }

  if notice.is_chatter {
    size = notice.text.size + 1
    @chatter_size += size
    _ = @chatter_allowance.try_take_many(chatter_pace, now, size) catch _ {
      panic("chatter that's over the allowance is skipped")
    }
  } else if @text.size - @chatter_size >= max_essential_size {
    @is_last = true
    return @text.add(too_slow)
  }

  @text.add(notice.text)
  @text.add("\n")
}

pub fn Outbox.take_batch(edit self) -> Batch {
  Outbox { text, is_last, .. } =
    replace(edit self, Outbox { chatter_allowance: @chatter_allowance })
  Batch { text, is_last }
}
