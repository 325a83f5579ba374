// An appeal as text, for a file or a link. Whatever is read has passed the tests on Appeal's types.
import codec
import json
import ./appeal { Appeal }
import ./json_text { to_json }

pub fn to_file(appeal: Appeal) -> Text { to_json(appeal) }

pub fn from_file(text: Str) -> Appeal? { json.try_decode<Appeal>(text) }

pub fn to_link_code(appeal: Appeal) -> Text { codec.base64_url(to_file(appeal)) }

pub fn from_link_code(code: Str) -> Appeal? {
  bytes = try codec.from_base64(code)
  from_file(try bytes.utf8())
}
