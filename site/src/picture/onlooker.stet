// A canvas keeps only pixels, so this is how a test reads the words that are painted on it.
import ./geometry { Point }

// `at` is in the canvas's own pixels, on the words' baseline.
pub data Words { text: Text, at: Point, opacity: F64 }

pub port Onlooker {
  sees_wiped()
  sees(words: Words)
}

// Outside a test, there's no onlooker.
pub data Nobody {}

pub Nobody is Onlooker {
  fn sees_wiped(self) {}
  fn sees(self, _words: Words) {}
}
