// How the demo and the benchmark fail if the tape doesn't have what they recorded.

pub data Mismatch { reading: Int }

Mismatch is Shown {
  fn text(self) -> Text { "reading {@reading} didn't read back as it was recorded" }
}
