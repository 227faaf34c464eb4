import overlaps { Kind, Rule, Table }
import ./helpers { Label, found, lost, met, outline, table_with }

test "a weak span can hold stronger ones, and a strong one weaker ones" {
  nesting = table_with([
    :containing(:sentence, :link, :nest),
    :containing(:sentence, :number, :nest),
    :containing(:link, :number, :nest),
  ])

  settled = nesting.settle([
    found(:number, 12, 15),
    found(:number, 7, 9),
    found(:link, 0, 10),
    found(:sentence, 0, 15),
  ])

  expect outline(settled) == "sentence 0..15 [link 0..10 [number 7..9], number 12..15]"
  expect settled.spans.map(span => span.parent) == [none, 0, 1, 0]
}

test "nesting needs the leave of every span above, and not just the nearest" {
  nesting = table_with([:containing(:link, :date, :nest), :containing(:date, :number, :nest)])
  settled = nesting.settle([found(:link, 0, 20), found(:date, 5, 15), found(:number, 5, 9)])
  expect outline(settled) == "link 0..20 [date 5..15]"
  expect settled.fates[2].losses == [lost(5, 9, met(:link, 0, 20, 0), :inside, :no_rule)]
}

test "a rule to nest doesn't let spans cross" {
  nesting = table_with([:containing(:sentence, :link, :nest)])
  expect outline(nesting.settle([found(:sentence, 0, 10), found(:link, 8, 12)])) == "link 8..12"
}

test "a sentence that is nothing but a link still holds it" {
  nesting = table_with([:containing(:sentence, :link, :nest)])
  settled = nesting.settle([found(:link, 0, 10), found(:sentence, 0, 10)])
  expect outline(settled) == "sentence 0..10 [link 0..10]"
}

test "a span that can't nest in its own double isn't told that there's no rule" {
  nesting = table_with([:containing(:name, :name, :nest)])
  expect nesting.settle([found(:name, 0, 5), found(:name, 0, 5, 0.5)]).explain(1)
    == "dropped: lost 0..5 to name 0..5, whose extent it shared "
      + "(the table says to nest, but these kinds can't nest on one extent)"
}

test "a span that a circle of rules keeps from nesting isn't told that there's no rule" {
  nesting = table_with([
    :containing(:link, :date, :nest),
    :containing(:date, :name, :nest),
    :containing(:name, :link, :nest),
  ])

  expect nesting.settle([found(:link, 0, 5), found(:name, 0, 5)]).explain(1)
    == "dropped: lost 0..5 to link 0..5, whose extent it shared "
      + "(the table says to nest, but these kinds can't nest on one extent)"
}

test "spans with the same extent nest by any rule, unless one-way rules form a circle" {
  pairs: List<(Label, Label)> = [(:link, :date), (:date, :name), (:name, :link)]
  forward = pairs.filter(_ => each(true, false))
  backward = pairs.filter(_ => each(true, false))
  is_circle = forward.size + backward.size == 3 and (forward.is_empty() or backward.is_empty())
  holds = forward + backward.map(((a, b)) => (b, a))
  nesting = table_with(holds.map(((outer, inner)) => Rule.containing(outer, inner, :nest)))
  for (outer, inner) in holds {
    spans = nesting.settle([found(outer, 0, 5), found(inner, 0, 5)]).spans

    // A circle is broken at the rule whose outer kind is listed later.
    if is_circle and Int(outer) > Int(inner) {
      expect spans.size == 1
    } else {
      expect spans.size == 2 and holds.has((spans[0].kind, spans[1].kind))
    }
  }
}

test "of two kinds that can each hold the other, the outer is the one with fewer kinds above it" {
  kinds = [Label.quote, :sentence, :page].map(name => Kind { name })
  rules: List<Rule<Label>> = [
    :containing(:quote, :sentence, :nest),
    :containing(:sentence, :quote, :nest),
  ]

  // Neither has a kind above it, so it's the one that's listed first.
  candidates = [found(:quote, 0, 10, 0.5), found(:sentence, 0, 10, 0.9)]
  expect outline(Table.new(kinds, rules).settle(candidates))
    == "quote 0..10 (0.5) [sentence 0..10 (0.9)]"

  with_pages = Table.new(kinds, rules + [:containing(:page, :quote, :nest)])
  expect outline(with_pages.settle(candidates)) == "sentence 0..10 (0.9) [quote 0..10 (0.5)]"
}
