import ../examples
import ./drafting { Place, add_point }
import ./exchange { from_link_code, to_link_code }
import ./json_text { to_json }
import ./records { Record }

test "an appeal that's brought back after the storage was cleared isn't written over" {
  var docket = Docket.of([examples.ferry()])
  docket.put(1, examples.contract())
  expect docket.add(examples.busker()) == 2
  expect docket.entries.map(entry => entry.appeal.appellant) == ["Okafor", "Marsh", "Vance"]
}

test "a deleted appeal's id isn't given again" {
  var docket = Docket.of([examples.ferry()])
  id = docket.add(examples.contract())
  docket.remove(id)
  expect docket.add(examples.busker()) == id + 1
}

test "the deepest outline that can be drafted can be read back, from the docket or a link" {
  var appeal = Appeal.blank(), deepest = 2
  while add_point(edit appeal, Place { parent: deepest }) is some(id) { deepest = id }
  docket = Docket.of([appeal])
  expect json.try_decode<Docket>(to_json(docket)) == docket
  expect json.try_decode<Record>(to_json(Record.kept(appeal))) == Record.kept(appeal)
  expect from_link_code(to_link_code(appeal)) == appeal
}
