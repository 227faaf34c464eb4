import overlaps { Kind, Rule, Table }

fn table_of(names: [Text], rules: [Rule<Text>]) -> Table<Text> {
  Table.new(names.map(name => Kind { name }), rules)
}

test "a kind can't be listed twice" {
  expect table_of(["link", "date", "link"], []) fails :repeated_kind(2)
}

test "a least length is 0 unless given, and can't be negative" {
  link = Kind<Text> { name: "link" }
  expect link.least_length == 0
  negative = Kind<Text> { name: "date", least_length: each(-1, Int.min_value()) }
  expect Table.new([link, negative], []) fails :negative_least_length(1)
  allowed = Kind<Text> { name: "date", least_length: each(0, Int.max_value()) }
  _ = Table.new([link, allowed], [])
}

test "a rule can only name kinds that are listed" {
  expect table_of(["link"], [:crossing("link", "date", :trim)]) fails :unknown_kind(0)
  expect table_of(["link"], [:containing("date", "link", :trim)]) fails :unknown_kind(0)
}

test "spans that cross can't be told to nest" {
  expect table_of(["link"], [:crossing("link", "link", :nest)]) fails :crossing_nests(0)
}

test "two rules can't disagree about one overlap" {
  names: List<Text> = ["link", "date"]
  expect table_of(names, [
    :crossing("link", "date", :trim),
    :crossing("date", "link", :drop),
  ]) fails :conflicting_rule(1)
  expect table_of(names, [
    :containing("link", "date", :nest),
    :containing("link", "date", :drop),
  ]) fails :conflicting_rule(1)
}

test "a rule may be repeated, and containing may differ each way round" {
  _ = table_of(
    ["link", "date"],
    [
      :crossing("link", "date", :trim),
      :crossing("date", "link", :trim),
      :containing("link", "date", :nest),
      :containing("date", "link", :drop),
    ],
  )
}

test "a join rule needs listed kinds, and a gap that isn't negative" {
  expect table_of(["speech"], [:joining("speech", "music", 1)]) fails :unknown_kind(0)
  expect table_of(["speech"], [:joining("music", "speech", 1)]) fails :unknown_kind(0)
  expect table_of(["speech"], [:joining("speech", "speech", -1)]) fails :negative_gap(0)
  _ = table_of(["speech"], [:joining("speech", "speech", each(0, Int.max_value()))])
}

test "two join rules for one pair have to give the same gap" {
  names: List<Text> = ["speech", "music"]
  expect table_of(names, [
    :joining("speech", "music", 2),
    :joining("music", "speech", 3),
  ]) fails :conflicting_rule(1)
  _ = table_of(names, [:joining("speech", "music", 2), :joining("music", "speech", 2)])
}
