// Nothing follows these syllables.
fn paths_from(graph: Graph, state: Size) -> List<Text> {
  var paths: List<Text> = if graph.states[state].is_end { [""] } else { [] }
  for step in graph.states[state].edges {
    if step.needs is not none { continue }
    :single(key) = step.key else panic("these syllables have no clusters")
    paths += paths_from(graph, step.to).map(rest => "{key}{rest}")
  }

  paths
}

fn spelled(syllable: Str) -> Set<Text> {
  written = Written { keys: characters.keys(syllable), optional: characters.keys("-1") }
  Set.of(paths_from(of_reading(written), 0))
}

fn set(spellings: Str) -> Set<Text> { Set.of(spellings.words().map(word => copy word)) }

test "each kana or pair is typed as itself or in romaji" {
  expect spelled("かし") == set("かし かshi かsi kaし kashi kasi")
  expect spelled("きゃ") == set("kya きゃ きya きxya きlya kiゃ kiya kixya kilya")
}

test "a long vowel may be left off, but only after romaji" {
  expect spelled("とう") == set("とう とu toう tou to")
  expect spelled("らー") == set("らー raー ra raa ra-")
  expect spelled("けい") == set("けい けi keい kei")
  expect spelled("んー") == set("んー nー nnー n'ー")
}

test "a long vowel comes right after a kana that's typed" {
  expect spelled("らーー") == set("らーー raーー raー raaー ra-ー")
  expect spelled("おおう").has_all(set("oou oo ou")) and not spelled("おおう").has("o")
  expect not spelled(each("と-う", "toう")).has("to")
}

test "a reading's other characters are typed as they're written" {
  expect spelled("-aか1") == set("aか aka aか1 aka1 -aか -aka -aか1 -aka1")
  expect spelled("あ-1-").has_all(set("a a- a1 a-- a-1 a1- a-1-"))
}

test "a graph grows in step with its syllable" {
  keys = characters.keys("か" + each("しゃ", "おー", "っっ", "んん", "-1").repeat(500))
  graph = of_reading(Written { keys, optional: characters.keys("-1") })
  expect graph.states.sum(state => state.edges.size) <= 50 * keys.size
}
