// The parts of an appeal that are typed.
import ./appeal { Appeal }
import ./drafting

pub type Field = appellant | respondent | facts | judge(Int) | issue(Int)

// It's none for a judge or an issue that has gone.
pub fn Field.text(self, appeal: Appeal) -> Text? {
  match self {
    :appellant => appeal.appellant
    :respondent => appeal.respondent
    :facts => appeal.facts
    :judge(id) => appeal.bench.first_where(judge => judge.id == id)?.name
    :issue(id) => appeal.outline.find(id)?.title
  }
}

pub fn Field.write(self, edit appeal: Appeal, text: Str) {
  match self {
    :appellant => appeal.appellant = text
    :respondent => appeal.respondent = text
    :facts => appeal.facts = text
    :judge(id) => drafting.rename_judge(edit appeal, id, text)
    :issue(id) => drafting.retitle(edit appeal, id, text)
  }
}

// Whether one stroke took out more than a character, as typing over a selection does.
pub fn wipes_text(before: Str, after: Str) -> Bool {
  same = before.common_prefix(after).size
  (removed, added) = (before[same..], after[same..])
  removed.char_count() - removed.common_suffix(added).char_count() > 1
}

test wipes_text {
  "fence", "fences"      => false
  "fence", "a fence"     => false
  "fence", "fece"        => false
  "café", "cafè"         => false
  "é", ""                => false
  "aaa", "a"             => true
  "a long fence", "a xe" => true
  "fence", "a longer e"  => true
}
