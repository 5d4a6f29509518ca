// Prints from a task of its own, so that a slow reader of standard output holds nothing else up.
import io
import queue { Queue }
import system
import tasks

// Runs `work` with a function that takes a line to print, and never waits. Lines are kept until
// they're read, or until 5 s after a cancel.
pub fn with_printer<E>(work: fn(fn(Str)) fails E) {
  Queue<Text>.new(system.no_limit).with_handle(lines => {
    _ = tasks.all(
      () => {
        work(line => _ = queue.try_put(lines, "{line}\n")) catch problem {
          queue.close(lines)
          fail problem
        }

        queue.close(lines)
      },
      () => as_cleanup(() => print_all(lines)),
    )
  })
}

pub fn print_all(lines: concurrent fn(take queue.Request<Text>) -> queue.Response<Text>) {
  while queue.pop(lines) is :ok(line) {
    io.write_stdout(line) catch e {
      Log.line("no more will be printed: {e}")
      queue.close(lines)
      return
    }
  }
}
