// How a test that's a program of its own says what it found.

pub data Wrong { problem: Text }

Wrong is Shown {
  fn text(self) -> Text { @problem }
}
