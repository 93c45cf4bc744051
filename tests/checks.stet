// Checks that the tests share with the scripts in test/, which can't use `expect`.

pub fn verify(holds: Bool, rule: Str) {
  if not holds { panic("broken: {rule}") }
}

pub fn failure_of<E>(call: fn() fails E) -> E? {
  call() catch failure { return failure }
  none
}
