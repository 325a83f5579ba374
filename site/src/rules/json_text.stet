// JSON for the page's own types, whether it goes to the browser's storage, a file or a link.
import json { Json }

// An outline's depth is limited, so this can't fail on any of the page's own types.
pub fn to_json<T: Json>(value: T) -> Text {
  json.encode_deep(value) catch _ { panic("an outline is only a few levels deep") }
}
