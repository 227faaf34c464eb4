// Lets a script check its answers, since only a test can use `expect`.

pub data WrongAnswer { what: Text, got: Text, expected: Text }

pub fn expect_equal<T: Equal + Shown>(what: Str, got: T, expected: T) {
  if got != expected {
    fail WrongAnswer { what, got: "{got}", expected: "{expected}" }
  }
}
