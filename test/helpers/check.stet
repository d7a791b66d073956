// Only a test can use `expect`, so the programs in test/ use this.
pub fn check(holds: Bool, rule: Str) {
  if not holds { panic("it isn't so that {rule}") }
}
