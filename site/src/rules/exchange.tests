import ../examples
import ./appeal { Judge }
import ./docket { Docket }
import ./helpers { random_problem, some_settled }

fn expect_round_trip(seed: u64, words: Str) {
  it = random_problem(seed, 24)

  // A file whose outline is nested too deep has to be refused.
  if it.is_too_deep() {
    blank = Appeal.blank()
    text = to_file(blank).replace(to_json(blank.outline), to_json(it.outline))
    expect from_file(text) is none
    return
  }

  plain = it.as_appeal(settled: some_settled(it, seed))
  bench = plain.bench.map(judge => Judge { ..judge, name: words })
  appeal = Appeal { ..plain, appellant: words, respondent: "", facts: words, bench }
  expect from_link_code(to_link_code(appeal)) == appeal
}

test "any appeal comes back from its link" (seed: u64, words: Text) {
  expect_round_trip(seed, words)
}

test "an outline that's nested too deep is refused" { expect_round_trip(14128600514846902495, "") }

test "a file that would count a view twice, or has no judges, is refused" {
  text = to_file(examples.contract())
  expect from_file(text) == examples.contract()
  expect from_file(text.replace(`"id":2,"name"`, `"id":1,"name"`)) is none
  expect from_file(text.replace(`"id":3,"title"`, `"id":2,"title"`)) is none
  expect from_file(text.replace(`"bench":[`, `"bench":[],"was":[`)) is none
}

test "a link that's cut short or nested without end is refused" {
  code = to_link_code(examples.ferry())
  expect from_link_code(code[..code.size - 8]) is none
  expect from_file(`{"outline":` + `{"id":1,"title":"","parts":[`.repeat(50_000)) is none
}

test "a file, a link or a docket from before views could be settled opens with nothing settled" {
  text = `{"appellant":"Ng","respondent":"Ruiz","facts":"","outline":{"id":1,"title":"Ng wins","rule":"all","parts":[]},"bench":[{"id":1,"name":"Ferro"}],"views":[[{"judge":1,"point":1},"yes"]]}`
  code = "eyJhcHBlbGxhbnQiOiJOZyIsInJlc3BvbmRlbnQiOiJSdWl6IiwiZmFjdHMiOiIiLCJvdXRsaW5lIjp7ImlkIjoxLCJ0aXRsZSI6Ik5nIHdpbnMiLCJydWxlIjoiYWxsIiwicGFydHMiOltdfSwiYmVuY2giOlt7ImlkIjoxLCJuYW1lIjoiRmVycm8ifV0sInZpZXdzIjpbW3sianVkZ2UiOjEsInBvaW50IjoxfSwieWVzIl1dfQ"
  appeal = from_file(text) else panic("the page wrote this")
  expect appeal.views.size == 1 and appeal.settled.is_empty()
  expect from_link_code(code) == appeal
  expect json.try_decode<Docket>(`{"entries":[{"id":0,"appeal":` + text + `}],"next_id":1}`)
    == Docket.of([appeal])
}
