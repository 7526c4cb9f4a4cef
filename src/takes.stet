// The takes of one line.
import server/store
import ./cast { Voices }
import ./names { ActorId }
import ./script { Line }

pub const max_takes = 50

pub type Verdict = pending | accepted | rejected

// `line` is the wording that the actor read, and `reference` says where the recording is.
pub data Take { line: Line, actor: ActorId, reference: Text, verdict: Verdict }

// Whether this is a take of the line as it's now worded, by whoever now plays its speaker. Nothing
// is deleted when either changes, so undoing a mistaken edit or recast brings the takes back.
pub fn Take.is_current(self, line: Line, voices: Voices) -> Bool {
  @line == line and voices.get(line.speaker) == @actor
}

// Takes are only ever added at the end, so a take's position identifies it.
pub type Takes { pub readonly list: List<Take> }
  // At most one is accepted.
  claim @list.count(one => one.verdict is :accepted) <= 1

pub Takes is store.Row, Equal

pub fn Takes.new() -> Takes { Takes { list: [] } }

pub data TooManyTakes {}

// Adds a take for an editor to judge, and returns its position. One that's reported twice is only
// added again if it was rejected.
pub fn Takes.report(edit self, line: Line, actor: ActorId, reference: Str) -> Size {
  claim if succeeds { result < @list.size }
  claim @list.size >= (old @list).size and @list[..(old @list).size] == old @list

  earlier = @list.find_where(one => {
    one.line == line
      and one.actor == actor
      and one.reference == reference
      and one.verdict is not :rejected
  })

  if earlier is some(position) { return position }
  if @list.size >= max_takes { fail TooManyTakes {} }
  @list.push(Take { line, actor, reference, verdict: :pending })
  @list.size - 1
}

// Accepting a take sends the one that was accepted before back to pending.
pub fn Takes.judge(edit self, position: Size, verdict: Verdict) {
  require position < @list.size
  claim @list.size == (old @list).size
    and @list[position] == Take { ..(old @list)[position], verdict }

  if verdict is :accepted and @list.find_where(one => one.verdict is :accepted) is some(earlier) {
    @list[earlier].verdict = :pending
  }

  @list[position].verdict = verdict
}

pub type Progress = to_record | in_review | accepted

pub fn Takes.progress(self, line: Line, voices: Voices) -> Progress {
  if @has_current(:accepted, line, voices) { return :accepted }
  if @has_current(:pending, line, voices) { :in_review } else { :to_record }
}

fn Takes.has_current(self, verdict: Verdict, line: Line, voices: Voices) -> Bool {
  @list.any(one => one.verdict == verdict and one.is_current(line, voices))
}
