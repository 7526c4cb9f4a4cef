// The routes for recording jobs. A job is one character's lines in one unreleased episode. Jobs are
// worked out from the script, the cast and the takes, so they're never out of date.
import error
import json { Json }
import server/http { Request, SignedIn }
import server/verbs { Verbs }
import ./access
import ./cast { Voices }
import ./names { ActorId, Character, Speaker }
import ./playlist { EpisodeTakes }
import ./script { EpisodeNumber, Line, Script }
import ./spelling { name_in_request }
import ./state { by_line, database, DraftRow, State }
import ./takes { Progress }

pub fn add_routes(edit router: http.Router<Text>) {
  router.read("GET /serials/:serial/jobs", list)
  router.read("GET /serials/:serial/episodes/:episode/jobs/:character", show)
}

pub data JobLine is Json { scene: Int, line: Line, progress: Progress }
pub data Job { episode: Int, character: Character, actor: ActorId?, lines: List<JobLine> }
pub Job is Json { writes_null = true }

// Returns an episode's jobs, in the order that their characters first speak.
fn jobs_in(episode: Int, script: Script, voices: Voices, takes: EpisodeTakes) -> List<Job> {
  var lines = Map<Character, List<JobLine>>()
  for index, scene in script.scenes {
    for line in scene.lines {
      progress = takes.get(line.id)?.progress(line, voices) else :to_record
      lines.get_or_insert(line.speaker, []).push(JobLine { scene: index + 1, line, progress })
    }
  }

  lines.map((character, own) => Job {
    episode,
    character,
    actor: voices.get(character),
    lines: own,
  })
}

// The last three fields count lines.
pub data JobSummary {
  episode: Int,
  character: Character,
  actor: ActorId?,
  to_record: Int,
  in_review: Int,
  accepted: Int,
}

pub JobSummary is Json { writes_null = true }

fn Job.count(self, progress: Progress) -> Int { @lines.count(line => line.progress == progress) }

fn Job.summary(self) -> JobSummary {
  JobSummary {
    episode: @episode,
    character: @character,
    actor: @actor,
    to_record: @count(:to_record),
    in_review: @count(:in_review),
    accepted: @count(:accepted),
  }
}

pub data Wanted is http.Query { mine: Bool = false }
pub data JobList is Json { jobs: List<JobSummary> }

fn list(caller: SignedIn<Text>, request: Request, serial: Str, wanted: Wanted) -> JobList {
  database.read(request, state => list_reply(state, caller, serial, wanted))
}

pub fn list_reply(state: State, caller: SignedIn<Text>, serial: Str, wanted: Wanted) -> JobList {
  _ = access.enter(state, caller, serial)
  job_list(summaries_by_episode(state, serial), wanted, caller.id)
}

pub fn summaries_by_episode(state: State, serial: Str) -> List<List<JobSummary>> {
  // An episode's jobs depend only on its own rows, which privacy.stet relies on.
  spec drafts = state.drafts.entries().filter(row => row.0.0 == serial)
  claim result.size == drafts.size and every at, row in drafts {
    identical(
      result[at],
      summaries(row, state.cast_of(serial).voices, by_line(state.take_rows(serial, row.0.1))),
    )
  }

  cast = state.cast_of(serial)
  state.drafts_of(serial)
    .map(row => summaries(row, cast.voices, state.episode_takes(serial, row.0.1)))
}

fn summaries(row: DraftRow, voices: Voices, takes: EpisodeTakes) -> List<JobSummary> {
  ((_, episode), script) = row
  jobs_in(episode, script, voices, takes).map(job => job.summary())
}

fn job_list(by_episode: [List<JobSummary>], wanted: Wanted, caller: Str) -> JobList {
  all = by_episode.flat_map(jobs => jobs)
  JobList { jobs: all.filter(job => not wanted.mine or job.actor == caller) }
}

fn show(
  caller: SignedIn<Text>,
  request: Request,
  serial: Str,
  episode: EpisodeNumber,
  character: Speaker,
) -> Job {
  database.read(request, state => show_reply(state, caller, serial, episode, character))
}

pub fn show_reply(
  state: State,
  caller: SignedIn<Text>,
  serial: Str,
  episode: Int,
  character: Speaker,
) -> Job {
  _ = access.enter(state, caller, serial)
  (script, cast) = (state.draft(serial, episode), state.cast_of(serial))
  jobs = jobs_in(episode, script, cast.voices, state.episode_takes(serial, episode))
  name = name_in_request(cast, character)
  error.found(jobs.first_where(job => job.character == name))
}
