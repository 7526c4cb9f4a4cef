// The routes for the list of episodes, for playlists, and for releasing an episode.
import error
import json { Json }
import server/http { Request, Response, SignedIn, Staff }
import server/verbs { Verbs }
import ./access
import ./cast { Voices }
import ./playlist { EpisodeTakes, is_in, Track, tracks_of }
import ./readiness {
  has_one_accepted_take, has_one_accepted_take_in, has_status, is_usable, Status, status_of_tracks,
}
import ./refusals
import ./release { Obstacle, Release, shares_no_reference }
import ./script { EpisodeNumber, Script }
import ./state { by_line, database, DraftRow, is_release_of, State }

pub fn add_routes(edit router: http.Router<Text>) {
  router.read("GET /serials/:serial/episodes", list)
  router.read("GET /serials/:serial/episodes/:episode/playlist", show_playlist)
  router.with_errors(refusals.send_names, group => {
    group.write("POST /serials/:serial/episodes/:episode/release", publish)
  })
}

fn draft_tracks(state: State, serial: Str, episode: Int, script: Script) -> List<Track> {
  claim result.map(track => track.line) == script.lines()
  claim every track in result {
    is_in(track, script)
      and track.actor == state.cast_of(serial).voices.get(track.line.speaker)
      and (track.reference is not none) == has_one_accepted_take(state, serial, episode, track.line)
      and every one in state.takes_of(serial, episode, track.line.id).list {
        if is_usable(one, track.line, state.cast_of(serial).voices) {
          track.reference == one.reference
        }
      }
  }

  tracks_of(script, state.cast_of(serial).voices, state.episode_takes(serial, episode))
}

pub data EpisodeView is Json { episode: Int, title: Text, status: Status }
pub data EpisodeList is Json { episodes: List<EpisodeView> }

fn list(caller: SignedIn<Text>, request: Request, serial: Str) -> EpisodeList {
  database.read(request, state => list_reply(state, caller, serial))
}

pub fn list_reply(state: State, caller: SignedIn<Text>, serial: Str) -> EpisodeList {
  claim if succeeds {
    every view in result.episodes { has_status(state, serial, view.episode, view.status) }
  }

  _ = access.enter(state, caller, serial)
  episode_list(state.releases_of(serial), draft_views(state, serial))
}

fn episode_list(releases: [((Text, Int), Frozen<Release>)], drafts: [EpisodeView]) -> EpisodeList {
  released = releases.map((((_, episode), release)) => {
    EpisodeView { episode, title: release.title, status: :released }
  })

  EpisodeList { episodes: (released + drafts).sorted_by(view => view.episode) }
}

pub fn draft_views(state: State, serial: Str) -> List<EpisodeView> {
  claim every view in result { has_status(state, serial, view.episode, view.status) }

  // Each view depends only on its own episode's rows, which privacy.stet relies on.
  spec drafts = state.drafts.entries().filter(row => row.0.0 == serial)
  claim result.size == drafts.size and every at, row in drafts {
    identical(
      result[at],
      draft_view(row, state.cast_of(serial).voices, by_line(state.take_rows(serial, row.0.1))),
    )
  }

  cast = state.cast_of(serial)
  state.drafts_of(serial)
    .map(row => draft_view(row, cast.voices, state.episode_takes(serial, row.0.1)))
}

fn draft_view(row: DraftRow, voices: Voices, takes: EpisodeTakes) -> EpisodeView {
  claim result.episode == row.0.1 and result.status is not :released
  claim (result.status is :ready) == every line in row.1.scenes.flat_map(scene => scene.lines) {
    has_one_accepted_take_in(takes, line, voices)
  }

  ((_, episode), script) = row
  status = status_of_tracks(tracks_of(script, voices, takes))
  EpisodeView { episode, title: script.title, status }
}

pub data PlaylistView {
  episode: Int,
  title: Text,
  status: Status,
  released_at: Moment?,
  tracks: List<Track>,
}

pub PlaylistView is Json { writes_null = true }

fn released_view(episode: Int, release: Release) -> PlaylistView {
  PlaylistView {
    episode,
    title: release.title,
    status: :released,
    released_at: release.at,
    tracks: release.tracks,
  }
}

fn show_playlist(
  caller: SignedIn<Text>,
  request: Request,
  serial: Str,
  episode: EpisodeNumber,
) -> PlaylistView {
  database.read(request, state => playlist_reply(state, caller, serial, episode))
}

pub fn playlist_reply(
  state: State,
  caller: SignedIn<Text>,
  serial: Str,
  episode: Int,
) -> PlaylistView {
  claim succeeds
    == (access.is_let_in(state, caller, serial)
      and (state.drafts.row((serial, episode)) is not none
        or state.releases.row((serial, episode)) is not none))
  claim if succeeds { has_status(state, serial, episode, result.status) }
  claim if succeeds and result.status is not :released {
    state.drafts.row((serial, episode)) is some(draft)
      and result.title == draft.title
      and result.tracks == draft_tracks(state, serial, episode, draft)
  }

  claim if succeeds and state.releases.row((serial, episode)) is some(saved) {
    result.status is :released
      and result.title == saved.title
      and result.released_at == saved.at
      and result.tracks == saved.tracks
  }

  _ = access.enter(state, caller, serial)
  if state.releases.get((serial, episode)) is some(release) {
    return released_view(episode, release)
  }

  script = state.draft(serial, episode)
  tracks = draft_tracks(state, serial, episode, script)
  PlaylistView {
    episode,
    title: script.title,
    status: status_of_tracks(tracks),
    released_at: none,
    tracks,
  }
}

fn publish(editor: Staff<Text>, request: Request, serial: Str, episode: EpisodeNumber) -> Response {
  database.write(request, editor, (state, tx) => {
    release = save_release(edit state, serial, episode, tx.now)
    http.json_of(201, released_view(episode, release))
  })
}

fn save_release(edit state: State, serial: Str, episode: Int, now: Moment) -> Frozen<Release> {
  claim succeeds
    == ((old state).releases.row((serial, episode)) is none
      and (old state).drafts.row((serial, episode)) is some(draft)
      and shares_no_reference(draft_tracks(old state, serial, episode, draft))
      and every line in draft.scenes.flat_map(scene => scene.lines) {
        has_one_accepted_take(old state, serial, episode, line)
      })

  claim if succeeds {
    state.releases.row((serial, episode)) == result
      and is_release_of(result, old state, serial, episode)
  }

  claim if fails { identical(state, old state) }

  // No other episode loses its script or a take.
  claim state.drafts.differs_only_at((old state).drafts, (serial, episode))
  claim every key: (Text, Int, Text) {
    (key.0 == serial and key.1 == episode)
      or identical(state.takes.row(key), (old state).takes.row(key))
  }

  script = state.draft(serial, episode)
  takes = state.episode_takes(serial, episode)
  release = Frozen.of(Release(script, state.cast_of(serial).voices, takes, now)) catch obstacle {
    fail refusal(obstacle)
  }

  prove is_release_of(release, state, serial, episode)  // This shortens the search.
  state.remove_draft(serial, episode)
  state.releases.insert((serial, episode), release)
  release
}

fn refusal(obstacle: Obstacle) -> error.Error {
  match obstacle {
    :not_ready =>
      error.conflict("a line has no accepted take of its wording and voice", code: "not_ready")
    :shared_reference(one, other) => refusals.naming(
      error.conflict("two wordings have one reference", code: "shared_reference"),
      `lines {pair} are worded differently, but have the same reference`,
      one,
      other,
    )
  }
}
