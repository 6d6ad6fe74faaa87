// Picks words out of the printed pages.

pub fn on_one_line(text: Str) -> Text { text.words().list().join(" ") }

pub fn text_between(text: Str, before: Str, after: Str) -> Text? {
  (try text.cut_text(before).1).cut_text(after).0
}

// The code of the first stop that a text names.
pub fn stop_in(text: Str) -> Text {
  text_between(text, "Stop (", ")") else panic("no stop in {text}")
}
