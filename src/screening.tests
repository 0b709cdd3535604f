fn blocking(patterns: [Address]) -> Screening {
  var screening = Screening.new()
  for pattern in patterns { screening.put_entry(Entry { pattern, treatment: :block }) }
  screening
}

fn winner(patterns: [Address], caller: Address) -> Address? {
  blocking(patterns).entry_for(caller)?.pattern
}

test "an exact pattern wins, and else the longest, whatever their order" {
  var patterns: List<Address> = ["*", "12*", "123", "123*", "1234*"]
  patterns.swap(each(0..5), each(0..5))
  expect winner(patterns, "1") == "*"
  expect winner(patterns, "12") == "12*"
  expect winner(patterns, "123") == "123"
  expect winner(patterns, "1230") == "123*"
  expect winner(patterns, "12345") == "1234*"
}

test "only a final * is a wildcard" {
  expect winner(["*98", "1*8"], each("198", "*980", "*9")) is none
  expect winner(["*98", "1*8"], "*98") == "*98"
  expect winner(["**"], "98") is none
}

test "a wildcard that's spelled as the caller is only beats a longer one if it's a block" {
  (treatment, expected) =
    each((Treatment.allow, "98**"), (Treatment.hush, "98**"), (Treatment.block, "98*"))
  var screening = blocking(each(["98*", "98**"], ["98**", "98*"]))
  screening.put_entry(Entry { pattern: "98*", treatment })
  expect screening.entry_for("98*")?.pattern == expected
  expect screening.entry_for("98*1")?.pattern == "98**"
}

test "a replaced entry keeps its place, and a dropped one no longer matches" {
  var screening = blocking(["1*", "12*", "2", "3"])
  screening.put_entry(Entry { pattern: "1*", treatment: :hush })
  screening.drop_entry("12*")
  expect screening.entries.map(entry => entry.pattern) == ["1*", "2", "3"]
  expect screening.entry_for("123")?.treatment == :hush
  expect screening.drop_entry(each("12*", "123")) fails :no_rule
}
