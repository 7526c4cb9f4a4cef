// The takes of one line.
import server/store
import ./cast { Voices }
import ./names { ActorId }
import ./script { Line }

pub const max_takes = 50

pub type Verdict = pending | accepted | rejected

// `line` is the wording that the actor read, and `reference` says where the recording is.
pub data Take { line: Line, actor: ActorId, reference: Text, verdict: Verdict }

// Whether this is a take of the line as it's now worded, by whoever now plays its speaker. Nothing
// is deleted when either changes, so undoing a mistaken edit or recast brings the takes back.
pub fn Take.is_current(self, line: Line, voices: Voices) -> Bool {
  @line == line and voices.get(line.speaker) == @actor
}

// Takes are only ever added at the end, so a take's position identifies it.
pub type Takes { pub readonly list: List<Take> }
  // At most one is accepted.
  claim @list.count(one => one.verdict is :accepted) <= 1

pub Takes is store.Row, Equal

pub fn Takes.new() -> Takes { Takes { list: [] } }

pub data TooManyTakes {}

// Adds a take for an editor to judge, and returns its position. One that's reported twice is only
// added again if it was rejected.
pub fn Takes.report(edit self, line: Line, actor: ActorId, reference: Str) -> Size {
  claim succeeds == (old self).has_room_for(line, actor, reference)
  claim if succeeds { is_reported(old self, self, result, line, actor, reference) }
  claim if fails { identical(self, old self) }
  claim @list.size >= (old @list).size and @list[..(old @list).size] == old @list

  earlier = @list.find_where(one => {
    one.line == line
      and one.actor == actor
      and one.reference == reference
      and one.verdict is not :rejected
  })

  if earlier is some(position) { return position }

  // The limit only refuses a spare, or takes that no longer count could block the line for good.
  is_spare =
    @list.any(one => one.line == line and one.actor == actor and one.verdict is not :rejected)
  if is_spare and @list.size >= max_takes { fail TooManyTakes {} }
  @list.push(Take { line, actor, reference, verdict: :pending })
  @list.size - 1
}

spec fn Take.is_repeated_by(self, line: Line, actor: ActorId, reference: Str) -> Bool {
  @line == line and @actor == actor and @reference == reference and @verdict is not :rejected
}

pub spec fn Takes.has_room_for(self, line: Line, actor: ActorId, reference: Str) -> Bool {
  @list.size < 50
    or (any one in @list { one.is_repeated_by(line, actor, reference) })
    or (every one in @list {
      if one.line == line and one.actor == actor { one.verdict is :rejected }
    })
}

// The take at `position` is the one that was sent. Either it's the first such take and nothing has
// changed, or there was none and it's been added as pending.
pub spec fn is_reported(
  was: Takes,
  now: Takes,
  position: Int,
  line: Line,
  actor: ActorId,
  reference: Str,
) -> Bool {
  0 <= position < now.list.size
    and now.list[position].is_repeated_by(line, actor, reference)
    and (every one in now.list[..position] { not one.is_repeated_by(line, actor, reference) })
    and if position < was.list.size {
      now.list == was.list
    } else {
      now.list == was.list + [now.list[position]] and now.list[position].verdict is :pending
    }
}

// Accepting a take sends the one that was accepted before back to pending.
pub fn Takes.judge(edit self, position: Size, verdict: Verdict) {
  require position < @list.size
  claim is_judged(old self, self, position, verdict)

  if verdict is :accepted and @list.find_where(one => one.verdict is :accepted) is some(earlier) {
    @list[earlier].verdict = :pending
  }

  @list[position].verdict = verdict
}

// The take at `position` has the verdict, and if that accepts it, any other accepted take is
// pending again. Nothing else differs.
pub spec fn is_judged(was: Takes, now: Takes, position: Int, verdict: Verdict) -> Bool {
  now.list.size == was.list.size and every at, one in was.list {
    if at == position {
      now.list[at] == Take { ..one, verdict }
    } else if verdict is :accepted and one.verdict is :accepted {
      now.list[at] == Take { ..one, verdict: :pending }
    } else {
      now.list[at] == one
    }
  }
}

pub type Progress = to_record | in_review | accepted

pub fn Takes.progress(self, line: Line, voices: Voices) -> Progress {
  if @has_current(:accepted, line, voices) { return :accepted }
  if @has_current(:pending, line, voices) { :in_review } else { :to_record }
}

// The position of the take to accept when an editor doesn't name one. There's none unless the line
// is in review, so a spare never replaces a take that an editor chose.
pub fn Takes.to_accept(self, line: Line, voices: Voices) -> Size? {
  claim if result is some(position) {
    @is_due(position, line, voices)
  } else {
    every position in 0..@list.size { not @is_due(position, line, voices) }
  }

  if @has_current(:accepted, line, voices) { return none }
  @list.find_last_where(one => one.verdict is :pending and one.is_current(line, voices))
}

// Of the takes that count, none is accepted, and this is the newest that's pending.
spec fn Takes.is_due(self, position: Int, line: Line, voices: Voices) -> Bool {
  0 <= position < @list.size and every at, one in @list {
    counts = one.line == line and voices.get(line.speaker) == one.actor
    if at == position {
      counts and one.verdict is :pending
    } else {
      not counts or one.verdict is :rejected or (one.verdict is :pending and at < position)
    }
  }
}

// Only verdicts differ, and just the same takes are rejected.
pub spec fn keeps_takes_and_rejections(was: Takes, now: Takes) -> Bool {
  now.list.size == was.list.size and every at, one in was.list {
    Take { ..now.list[at], verdict: one.verdict } == one
      and (now.list[at].verdict is :rejected) == (one.verdict is :rejected)
  }
}

fn Takes.has_current(self, verdict: Verdict, line: Line, voices: Voices) -> Bool {
  @list.any(one => one.verdict == verdict and one.is_current(line, voices))
}
