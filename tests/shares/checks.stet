// Prints a line for each check, and remembers whether any has failed.

pub type Checks { pub readonly has_failed: Bool = false }

pub fn Checks.new() -> Checks { Checks {} }

pub fn Checks.report(edit self, what: Str, is_good: Bool) {
  Console.print("{what}: {if is_good { "ok" } else { "FAILED" }}")
  if not is_good { @has_failed = true }
}
