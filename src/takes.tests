fn hodi() -> Line {
  Line { id: "a", speaker: "juma", language: :sw, text: "Hodi!" }
}

fn Takes.verdicts(self) -> List<Verdict> { @list.map(one => one.verdict) }

test "accepting a take replaces the one that was accepted" {
  var takes = Takes()
  for reference in ["1.wav", "2.wav", "3.wav"] { _ = takes.report(hodi(), "amina", reference) }
  takes.judge(0, :accepted)
  takes.judge(1, :rejected)
  expect takes.verdicts() == [:accepted, :rejected, :pending]
  takes.judge(2, :accepted)
  takes.judge(2, :accepted)
  expect takes.verdicts() == [:pending, :rejected, :accepted]
}

test "a take that's reported twice counts once, unless it was rejected" {
  var takes = Takes()
  expect takes.report(hodi(), "amina", "1.wav") == 0
  expect takes.report(hodi(), "amina", "1.wav") == 0
  takes.judge(0, :rejected)
  expect takes.report(hodi(), "amina", "1.wav") == 1
  expect takes.report(hodi(), "otieno", "1.wav") == 2
  expect takes.report(Line { ..hodi(), text: "Hodi?" }, "amina", "1.wav") == 3
}

test "a line with 50 takes has room only for one that it needs" {
  var takes = Takes()
  for i in 0..50 { expect takes.report(hodi(), "amina", "{i}.wav") == i }
  expect takes.report(hodi(), "amina", "50.wav") fails TooManyTakes {}

  for (line, actor) in [(hodi(), "otieno"), (Line { ..hodi(), text: "Hodi?" }, "amina")] {
    expect takes.report(line, actor, "needed.wav") succeeds
    expect takes.report(line, actor, "spare.wav") fails TooManyTakes {}
  }

  for i in 0..50 { takes.judge(i, :rejected) }
  expect takes.report(hodi(), "amina", "needed.wav") == 52
  expect takes.report(hodi(), "amina", "spare.wav") fails TooManyTakes {}
}

test "a take is current only with the same wording and the same actor" {
  first = Take { line: hodi(), actor: "amina", reference: "1.wav", verdict: :accepted }
  voices = Map.of_pairs<Text, Text>([("juma", "amina"), ("bibi", "amina")])
  expect first.is_current(hodi(), voices)
  expect not first.is_current(Line { ..hodi(), text: "Hodi?" }, voices)
  expect not first.is_current(Line { ..hodi(), language: :en }, voices)
  expect not first.is_current(Line { ..hodi(), speaker: "bibi" }, voices)
  expect not first.is_current(hodi(), Map.of_pairs([("juma", "otieno")]))
  expect not first.is_current(hodi(), Map())
}

test "a line's progress follows its best current take" {
  voices = Map.of_pairs<Text, Text>([("juma", "amina")])
  var takes = Takes()
  takes.judge(takes.report(hodi(), "otieno", "old voice"), :accepted)
  takes.judge(takes.report(hodi(), "amina", "noisy"), :rejected)
  expect takes.progress(hodi(), voices) == :to_record
  good = takes.report(hodi(), "amina", "good")
  _ = takes.report(hodi(), "amina", "spare")
  expect takes.progress(hodi(), voices) == :in_review
  takes.judge(good, :accepted)
  expect takes.progress(hodi(), voices) == :accepted
}
