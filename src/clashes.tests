// One actor plays a, b and c, which have these stakes. Returns the parts that they lose.
fn lost(
  scenes: List<Ensemble>,
  a: Stake,
  b: Stake,
  c: Stake = Stake {},
  locked: List<Character> = [],
) -> List<Character> {
  voices =
    Map.of_pairs<Text, Text>([("a", "amina"), ("b", "amina"), ("c", "amina"), ("d", "otieno")])
  stakes = Map.of_pairs<Text, Stake>([("a", a), ("b", b), ("c", c)])
  find_clashes(voices, Set.of(locked), scenes, stakes).map(clash => clash.lost)
}

fn recorded(lines: Int) -> Stake { Stake { recorded_lines: lines } }

test "the part that needs less rerecording is lost" {
  expect lost([["a", "b"]], recorded(1), recorded(2)) == ["a"]
  expect lost([["a", "b"]], recorded(2), recorded(1)) == ["b"]
  expect lost([["a", "b"]], Stake { released_episodes: 90, unreleased_lines: 9 }, recorded(1))
    == ["a"]
}

test "a tie spares the voice that listeners know, then the larger part, then the first to speak" {
  expect lost([["a", "b"]], Stake { unreleased_lines: 9 }, Stake { released_episodes: 1 }) == ["a"]
  expect lost([["a", "b"]], Stake {}, Stake { unreleased_lines: 1 }) == ["a"]
  expect lost([["a", "b"]], Stake {}, Stake {}) == ["b"]
  expect lost([["b", "a"]], Stake {}, Stake {}) == ["a"]
}

test "nothing is lost to another scene, another actor or an open part" {
  expect lost([], recorded(1), recorded(2)) == []
  expect lost([["a", "d", "open", "also open"], ["b", "d"]], recorded(1), recorded(2)) == []
}

test "of three parts, one is lost only if it meets one that's kept" {
  expect lost([["a", "b", "c"]], recorded(1), recorded(3), recorded(2)) == ["c", "a"]
  expect lost([["a", "b"], ["b", "c"]], recorded(1), recorded(2), recorded(3)) == ["b"]
  expect lost([["a", "b"], ["b", "c"]], recorded(2), recorded(3), recorded(2)) == ["a", "c"]
}

test "locked parts are kept first, and then the rest in the usual order" {
  (few, some_more, most) = (recorded(1), recorded(2), recorded(3))
  expect lost([["a", "b"]], Stake {}, most, locked: ["a"]) == ["b"]
  expect lost([["a", "b", "c"]], few, some_more, most, locked: ["a"]) == ["c", "b"]
  expect lost([["a", "b"], ["b", "c"]], few, most, some_more, locked: ["a"]) == ["b"]
  expect lost([["a", "b"], ["b", "c"]], few, most, some_more, locked: ["a", "c"]) == ["b"]
  expect lost([["a"], ["b", "c"]], few, some_more, most, locked: ["a"]) == ["b"]
}
