// Chooses which parts to recast, when a script brings one actor's characters together.
import ./cast { Ensemble, is_doubled, Locks, Voices }
import ./names { Character }

// What it would cost to recast a part. Stakes compare by `recorded_lines`, and the other fields
// break ties.
pub data Stake {
  recorded_lines: Int = 0,     // unreleased lines that would have to be recorded again
  released_episodes: Int = 0,  // those in which listeners have heard this voice in this part
  unreleased_lines: Int = 0,
}

pub Stake is Ordered

pub type Stakes = Map<Character, Stake>

// A character who's left out has nothing at stake.
pub fn stake_of(stakes: Stakes, character: Character) -> Stake {
  stakes.get(character) else Stake {}
}

// The actor keeps one part, and loses the other.
pub data Clash { kept: Character, lost: Character }

// Goes through the locked parts and then the rest, from the highest stake down, and keeps each that
// clashes with none that's been kept. Of parts with equal stakes, it keeps the one that speaks
// first.
pub fn find_clashes(
  voices: Voices,
  locks: Locks,
  scenes: [Ensemble],
  stakes: Stakes,
) -> List<Clash> {
  // Of two parts that clash, at least one is lost.
  claim every scene in scenes {
    every one in scene {
      every other in scene {
        if is_doubled(voices, one, other) { is_lost(result, one) or is_lost(result, other) }
      }
    }
  }

  claim every clash in result {
    is_fair(clash, voices, locks, scenes, stakes) and not is_lost(result, clash.kept)
  }

  claim result.all_distinct(clash => clash.lost)

  var kept = List<Character>(), clashes = List<Clash>()
  ranked = by_rank(locks, scenes, stakes)
  for done, part in ranked {
    invariant every other in kept { ranked[..done].has(other) and not is_lost(clashes, other) }
    invariant every other in ranked[..done] { kept.has(other) or is_lost(clashes, other) }
    invariant every one in kept {
      every other in kept {
        not (is_doubled(voices, one, other) and meet_in(scenes, one, other))
      }
    }

    invariant every clash in clashes {
      is_fair(clash, voices, locks, scenes, stakes)
        and kept.has(clash.kept)
        and ranked[..done].has(clash.lost)
    }

    invariant clashes.all_distinct(clash => clash.lost)

    rival =
      kept.first_where(other => is_doubled(voices, part, other) and meet_in(scenes, part, other))
    if rival is some(other) {
      clashes.push(Clash { kept: other, lost: part })
    } else {
      kept.push(part)
    }
  }

  clashes
}

// Returns each speaker once: those who are locked and then the rest, from the highest stake down.
fn by_rank(locks: Locks, scenes: [Ensemble], stakes: Stakes) -> List<Character> {
  claim every scene in scenes {
    every speaker in scene { result.has(speaker) }
  }

  claim every later in 0..result.size {
    every earlier in 0..later {
      result[earlier] != result[later] and outranks(locks, stakes, result[earlier], result[later])
    }
  }

  var speakers = Set<Character>()
  for scene in scenes { speakers.extend(scene) }
  var ranked = speakers.keys()
  ranked.sort_with((one, other) => {
    (locks.has(one), stake_of(stakes, one)) > (locks.has(other), stake_of(stakes, other))
  })

  ranked
}

fn meet_in(scenes: [Ensemble], one: Character, other: Character) -> Bool {
  scenes.any(scene => scene.has(one) and scene.has(other))
}

pub fn is_lost(clashes: [Clash], character: Character) -> Bool {
  clashes.any(clash => clash.lost == character)
}

// The two parts have one actor and meet, and the kept one outranks the other.
pub spec fn is_fair(
  clash: Clash,
  voices: Voices,
  locks: Locks,
  scenes: [Ensemble],
  stakes: Stakes,
) -> Bool {
  clash.lost != clash.kept
    and voices.get(clash.lost) is some(actor)
    and voices.get(clash.kept) == actor
    and (any scene in scenes { scene.has(clash.lost) and scene.has(clash.kept) })
    and outranks(locks, stakes, clash.kept, clash.lost)
}

// If just one of the parts is locked, it's the first. Otherwise the first needs at least as much
// rerecording.
spec fn outranks(locks: Locks, stakes: Stakes, one: Character, other: Character) -> Bool {
  if locks.has(one) != locks.has(other) { return locks.has(one) }
  stake_of(stakes, one).recorded_lines >= stake_of(stakes, other).recorded_lines
}
