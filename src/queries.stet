// The ways to read and edit the tables that several modules share.
part of state

// A serial's cast is empty until it has a script.
pub fn State.cast_of(self, serial: Str) -> Frozen<Cast> {
  claim if @casts.row(serial) is some(cast) {
    identical(result, cast)
  } else {
    result.voices.is_empty() and result.scenes.is_empty()
  }

  @casts.get(serial) else Frozen.of(Cast.new())
}

pub fn State.edit_cast<E>(edit self, serial: Str, make_edit: fn(edit Cast) fails E) fails E {
  var cast = copy @cast_of(serial).value
  make_edit(edit cast)
  @casts.put(serial, Frozen.of(cast))
}

pub fn State.check_unreleased(self, serial: Str, episode: Int) {
  if @releases.has((serial, episode)) {
    fail error.conflict("the episode has been released", code: "released")
  }
}

pub fn State.draft(self, serial: Str, episode: Int) -> Frozen<Script> {
  @check_unreleased(serial, episode)
  error.found(@drafts.get((serial, episode)))
}

pub type DraftRow = ((Text, Int), Frozen<Script>)
pub type TakesRow = ((Text, Int, Text), Frozen<Takes>)

// These list one serial's rows, in the order of their keys.
pub fn State.actors_of(self, serial: Str) -> List<((Text, Text), Actor)> {
  spec wanted = @actors.entries().filter(row => row.0.0 == serial)
  claim identical(result, wanted)

  rows = @actors.all().under(serial).to_list()
  proof same_members_sorted(rows, wanted, (a, b) => a.0 < b.0)
  rows
}

pub fn State.releases_of(self, serial: Str) -> List<((Text, Int), Frozen<Release>)> {
  spec wanted = @releases.entries().filter(row => row.0.0 == serial)
  claim identical(result, wanted)

  rows = @releases.all().under(serial).to_list()
  proof same_members_sorted(rows, wanted, (a, b) => a.0 < b.0)
  rows
}

pub fn State.drafts_of(self, serial: Str) -> List<DraftRow> {
  spec wanted = @drafts.entries().filter(row => row.0.0 == serial)
  claim identical(result, wanted)

  rows = @drafts.all().under(serial).to_list()
  proof same_members_sorted(rows, wanted, (a, b) => a.0 < b.0)
  rows
}

pub spec fn State.take_rows(self, serial: Text, episode: Int) -> [TakesRow] {
  @takes.entries().filter(row => row.0.0 == serial and row.0.1 == episode)
}

pub fn State.takes_in(self, serial: Str, episode: Int) -> List<TakesRow> {
  spec wanted = @take_rows(serial, episode)
  claim identical(result, wanted)

  rows = @takes.all().under((serial, episode)).to_list()
  prove every row in rows {
    row.0.0 == serial and row.0.1 == episode and identical(@takes.row(row.0), some(row.1))
  }

  prove every row in rows {
    any other in wanted { identical(row, other) }
  }

  prove every row in wanted {
    any other in rows { identical(row, other) }
  }

  proof same_members_sorted(rows, wanted, (a, b) => a.0 < b.0)
  rows
}

pub fn State.takes_of(self, serial: Str, episode: Int, line: Str) -> Frozen<Takes> {
  claim result.list
    == if @takes.row((serial, episode, line)) is some(takes) { takes.list } else { [] }

  @takes.get((serial, episode, line)) else Frozen.of(Takes())
}

pub fn State.episode_takes(self, serial: Str, episode: Int) -> EpisodeTakes {
  claim every line: Text { result.get(line) == @takes.row((serial, episode, line)) }
  claim identical(result, by_line(@take_rows(serial, episode)))

  by_line(@takes_in(serial, episode))
}

pub fn by_line(rows: [TakesRow]) -> EpisodeTakes {
  Map.of(rows, (((_, _, line), takes)) => (line, takes))
}

// The number of released episodes in which the actor played the character.
pub fn State.times_heard(self, serial: Str, character: Str, actor: Str) -> Int {
  @releases.count_by(it => it.credits, (serial, character, actor))
}

// Removes an unreleased episode's script and its takes.
pub fn State.remove_draft(edit self, serial: Str, episode: Int) {
  @drafts.remove((serial, episode))
  _ = @takes.remove_range(:under((serial, episode)))
}
