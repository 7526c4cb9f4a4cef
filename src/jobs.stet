// The routes for recording jobs. A job is one character's lines in one unreleased episode. Jobs are
// worked out from the script, the cast and the takes, so they're never out of date.
import error
import json { Json }
import server/http { Request, SignedIn }
import server/verbs { Verbs }
import ./access
import ./names { ActorId, Character, character_named, Speaker }
import ./script { EpisodeNumber, Line }
import ./state { database, State }
import ./takes { Progress }

pub fn add_routes(edit router: http.Router<Text>) {
  router.read("GET /serials/:serial/jobs", list)
  router.read("GET /serials/:serial/episodes/:episode/jobs/:character", show)
}

data JobLine is Json { scene: Int, line: Line, progress: Progress }
data Job { episode: Int, character: Character, actor: ActorId?, lines: List<JobLine> }
Job is Json { writes_null = true }

// Returns an episode's jobs, in the order that their characters first speak.
fn jobs_in(state: State, serial: Str, episode: Int) -> List<Job> {
  (script, cast) = (state.draft(serial, episode), state.cast_of(serial))
  var lines = Map<Character, List<JobLine>>()
  for index, scene in script.scenes {
    for line in scene.lines {
      progress = state.takes_of(serial, episode, line.id).progress(line, cast.voices)
      lines.get_or_insert(line.speaker, []).push(JobLine { scene: index + 1, line, progress })
    }
  }

  lines.map((character, own) => Job {
    episode,
    character,
    actor: cast.voices.get(character),
    lines: own,
  })
}

// The last three fields count lines.
data JobSummary {
  episode: Int,
  character: Character,
  actor: ActorId?,
  to_record: Int,
  in_review: Int,
  accepted: Int,
}

JobSummary is Json { writes_null = true }

fn Job.count(self, progress: Progress) -> Int { @lines.count(line => line.progress == progress) }

fn Job.summary(self) -> JobSummary {
  JobSummary {
    episode: @episode,
    character: @character,
    actor: @actor,
    to_record: @count(:to_record),
    in_review: @count(:in_review),
    accepted: @count(:accepted),
  }
}

data Wanted is http.Query { mine: Bool = false }
data JobList is Json { jobs: List<JobSummary> }

fn list(caller: SignedIn<Text>, request: Request, serial: Str, wanted: Wanted) -> JobList {
  database.read(request, state => {
    _ = access.enter(state, caller, serial)
    var jobs = List<JobSummary>()
    for (_, episode) in state.drafts.all().under(serial).keys() {
      for job in jobs_in(state, serial, episode) {
        if not wanted.mine or job.actor == caller.id { jobs.push(job.summary()) }
      }
    }

    JobList { jobs }
  })
}

fn show(
  caller: SignedIn<Text>,
  request: Request,
  serial: Str,
  episode: EpisodeNumber,
  character: Speaker,
) -> Job {
  database.read(request, state => {
    _ = access.enter(state, caller, serial)
    name = character_named(character)
    error.found(jobs_in(state, serial, episode).first_where(job => job.character == name))
  })
}
