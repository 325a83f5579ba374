import ../examples

fn named(appellant: Str) -> Record { :kept(Appeal { ..Appeal.blank(), appellant }) }

test "the appeals underneath keep their order, and the added ones follow in the order of their ids" {
  var old_or_examples = examples.starting_docket()
  old_or_examples.entries.reverse()
  var records = Records()
  records[100] = named("Boyd")
  records[0] = named("Ng")
  records[200] = :deleted
  records[1] = :deleted
  records[99] = named("Ames")
  docket = lay_over(old_or_examples, records)
  expect docket.entries.map(entry => entry.appeal.appellant) == ["Vance", "Ng", "Ames", "Boyd"]
  expect docket.next_id == 201
}

test "if the last two appeals are deleted at once, a blank one is left, and can be worked on" {
  old_or_examples = Docket.of([examples.ferry(), examples.contract()])
  var records = Map.of([0, 1], id => (id, Record.deleted))
  before = lay_over(old_or_examples, records)
  expect before.entries == [Entry { id: 2, appeal: Appeal.blank() }]

  var after = copy before
  expect after.revise(2, Appeal.blank(), examples.busker())
  for id, record in changed_records(before, after) { records[id] = record }
  expect lay_over(old_or_examples, records) == after
}
