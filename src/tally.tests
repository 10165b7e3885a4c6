import ../share/changes { at }
import ../share/compare

fn rank(message: Str, versions: [Str]) -> List<(Text, Int)> {
  tallies = ranked(versions.map(version => compare.changes(message, version)))
  tallies.map(tally => (tally.change.words, Int(tally.votes)))
}

test "the change that the most relatives made comes first" {
  ranking = rank("Mo lo oja lana", ["Mo lọ ọjà lánàá", "Mo lo ọjà lánàá", "mo lo oja LÁNÀÁ!"])
  expect ranking == [("lánàá", 3), ("ọjà", 2), ("lọ", 1)]
}

test "a tie goes to the earlier word, whoever answered first" {
  expect rank("Mo lo oja", ["Mo lo ọjà", "Mo lọ oja"]) == [("lọ", 1), ("ọjà", 1)]
}

test "changes that differ by one mark are counted apart" {
  expect rank("oko", ["ọkọ̀", "ọkọ", "ọkọ̀", "okọ̀"]) == [("ọkọ̀", 2), ("okọ̀", 1), ("ọkọ", 1)]
}

test "a relative who repeats a change counts once toward it" {
  change = at(1, "ọjà")
  expect ranked([[change, change]]) == [Tally { change, votes: 1 }]
  expect rank("oja oja", ["ọjà ọjà"]) == [("ọjà", 1), ("ọjà", 1)]
}

expect ranked([]).is_empty() and rank("Mo dé", ["Mo dé"]).is_empty()

test "the order doesn't tell whose version came first, even if only the spots differ" {
  (joined, respelled) = ("sọ́jà", "sọ́jà oja")
  found = [joined, respelled].map(version => compare.changes("si oja", version))
  expect found[0][0].words == found[1][0].words and found[0] != found[1]
  expect ranked(found) == ranked(found.reversed())
}
