// Who hears a remark. remark.stet has what may be said, and how it's broken into lines.
part of room

// Nobody outside a race can have anything sent to those in it, so only watchers hear a watcher.
fn Room.say(self, speaker: Str, words: Remark) -> List<Notice> {
  claim every person: Text {
    (any notice in result { notice.to == person })
      == (@members.has(person)
        and not @computers.has(person)
        and not (@is_racing_without(speaker) and @has_racer(person)))
  }

  listeners = if @is_watching(speaker) { @watchers() } else { @people() }
  text = remark.quote(speaker, words)  // As one notice, its lines are sent or skipped together.
  notice.chatter(listeners, text)
}
