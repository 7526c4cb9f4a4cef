import ./clashes { Stake }

// Juma meets Zawadi in episode 1, and Askari in episode 2. Bibi meets nobody.
fn two_episodes() -> Cast {
  var cast = Cast {}
  cast.set_scenes(1, [["zawadi", "juma"], ["bibi"]])
  cast.set_scenes(2, [["juma", "askari"], ["zawadi"]])
  cast
}

test "the cast knows who meets whom" {
  var cast = two_episodes()
  expect cast.characters() == ["askari", "bibi", "juma", "zawadi"]
  expect cast.met_by("juma") == ["askari", "zawadi"] and cast.met_by("bibi") == []

  cast.set_scenes(1, [["juma", "bibi"]])
  expect cast.met_by("juma") == ["askari", "bibi"]
  cast.remove_scenes(2)
  expect cast.met_by("juma") == ["bibi"] and not cast.has_character("askari")
}

test "an actor may play several parts, if they never meet" {
  var cast = two_episodes()
  for part in ["zawadi", "askari", "bibi", "bibi"] { cast.claim_part(part, "amina") }
  expect cast.claim_part("juma", "amina") fails :shares_scene
  expect cast.claim_part("bibi", "otieno") fails :already_cast

  cast.vacate("zawadi")
  expect cast.claim_part("juma", "amina") fails :shares_scene
  cast.vacate("askari")
  expect cast.claim_part("juma", "amina") succeeds

  cast.claim_part("askari", "otieno")
  cast.vacate_parts_of("amina")
  expect cast.voices == Map.of_pairs([("askari", "otieno")])
}

test "a new scene opens the part with less at stake" {
  var cast = two_episodes()
  for part in ["zawadi", "bibi"] { cast.claim_part(part, "amina") }
  stakes = Map.of_pairs<Text, Stake>([("bibi", Stake { recorded_lines: 1 })])
  expect cast.set_scenes(3, [["zawadi", "bibi"]], stakes)
    == [Clash { kept: "bibi", lost: "zawadi" }]
  expect cast.voices == Map.of_pairs([("bibi", "amina")])
}

test "a locked part stays with its actor until it's unlocked, or they leave" {
  var cast = two_episodes()
  expect cast.lock("bibi") fails :not_cast
  for (part, actor) in [("bibi", "amina"), ("zawadi", "amina"), ("juma", "otieno")] {
    cast.claim_part(part, actor)
    cast.lock(part)
  }

  expect cast.vacate("bibi") fails :locked
  expect cast.assign("zawadi", "otieno") fails :locked
  expect cast.assign("zawadi", "amina") succeeds
  expect cast.set_scenes(3, [["zawadi", "bibi"]]) fails LockedPartsMeet {
    one: "zawadi",
    other: "bibi",
  }

  expect cast.set_scenes(3, [["juma", "bibi"]]) == []

  cast.unlock("zawadi")
  expect cast.set_scenes(3, [["zawadi", "bibi"]]) == [Clash { kept: "bibi", lost: "zawadi" }]
  cast.vacate_parts_of("amina")
  expect cast.locks == Set.of<Text>(["juma"])
}
