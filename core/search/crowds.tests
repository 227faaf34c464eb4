import /tests/worlds { World, with_costly_joins }
import ../contest
import ../precedence { Contender, Score }
import ../rulebook { Region, Rulebook, Traits }

// Otherwise, comparing those worlds with the plain version would never try an abridged survey.
test "a crowded world's costly joins get its survivors kept by kind" {
  world = with_costly_joins(World { kinds: [], rules: [], candidates: [] })
  [:joining(a, b, gap)] = world.rules else panic("only the walkers have a rule")
  kinds = world.kinds.map(kind => {
    Traits { priority: kind.priority, is_indivisible: false, least_length: 0 }
  })

  rules = Rulebook(kinds, Map(), Map(), Map.of_pairs([((Size(a), Size(b)), gap)]))
  contenders = world.candidates.map(each => Contender {
    region: Region { extent: Extent { start: each.start, end: each.end }, kind: each.kind },
    priority: world.kinds[each.kind].priority,
    score: Score.of(each.confidence) else panic("the confidence is NaN"),
  })

  var board = Board(rules)
  for contender in precedence.ranked(contenders) { _ = contest.enter(edit board, contender) }
  expect board.indexes.for_crowds.by_kind is not none
}
