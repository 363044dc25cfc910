// What the scripts share. They're programs, so they can't use `expect`.

pub fn confirm(holds: Bool, rule: Str) {
  if not holds { panic("this doesn't hold: {rule}") }
}
