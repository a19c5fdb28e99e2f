// Writes the file that --save names. A run that fails leaves it as it was, and a fresh plan never
// replaces a saved one.
import cli
import io

// `may_replace` is false for a fresh plan, which knows nothing of the promises in a saved one.
pub data Target { file: cli.File, may_replace: Bool }

pub data AlreadySaved { file: Text }

// Here and in `check`, a path that can't be looked at is left to fail when it's saved.
pub fn Target.is_same_as(self, other: cli.File) -> Bool {
  io.is_same_file(other.path(), @file.path()) catch _ { false }
}

// The rule against replacing a plan. `size` is how many bytes the file has.
fn Target.check_replaceable(self, size: Int) {
  if size > 0 and not @may_replace { fail AlreadySaved { file: "{@file}" } }
}

// Fails if the file has something in it that mustn't be replaced. `save` looks again, so this only
// spares the wait for a search whose plan would be refused.
pub fn Target.check(self) {
  stat = (io.stat(@file.path()) catch _ { none }) else return
  if stat.kind is :file { @check_replaceable(stat.size) }
}

// Calls `print_plan` on the way. So nothing is printed if the file can't be begun, and the file is
// only changed once all of the plan is out.
pub fn Target.save<E>(self, text: Str, print_plan: fn() fails E) {
  @check()

  // A device, such as /dev/null, holds no plan and can't be updated.
  path = @file.path()
  if @may_replace or (io.stat(path) is some(stat) and stat.kind is not :file) {
    return io.save_with(path, add => {
      add(text)
      print_plan()
    })
  }

  // Another run may save a plan at any moment, so the last look and the save have to be one update.
  // Nothing can be printed inside an update, so that comes first.
  check_writable(path)
  print_plan()
  io.update(path, had => {
    @check_replaceable(had?.size else 0)
    copy text.bytes
  })
}

data Abandoned {}

// Fails as a save would if it couldn't begin, and changes nothing. The only way to find that out is
// to begin one, and the only way to abandon it is to fail.
fn check_writable(path: Path) {
  io.save_with(path, _ => fail Abandoned {}) catch e {
    match e {
      Abandoned(_) => {}
      // Another run is in the middle of its update, and ours will wait for it.
      io.Error(cause) if cause.reason is :busy => {}
      io.Error(cause) => fail cause
    }
  }
}
