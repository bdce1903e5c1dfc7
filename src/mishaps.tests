// Ways to interrupt the program at each of its file operations in turn. A test that calls one is
// run once for each, and fails unless `most_operations` is more than the program made.
import sim
import server/scenarios { main_host, start_command }

// Pauses the program during `run`, and calls `interfere`. Returns both results, of which the second
// is none if `run` was over first.
pub fn at_each_operation<A, B>(
  most_operations: Int,
  run: concurrent fn() -> A,
  interfere: concurrent fn() -> B,
) -> (A, B?) {
  pause_at(each(1..=most_operations), most_operations, run, interfere)
}

fn pause_at<A, B>(
  operation: Int,
  most_operations: Int,
  run: concurrent fn() -> A,
  interfere: concurrent fn() -> B,
) -> (A, B?) {
  results = sim.pause_at_file_operation(operation, 1m, run, _ => interfere())
  if operation == most_operations { expect results.1 is none }  // So no operation was left out.
  results
}

pub type Mishap = failure | stop | kill | power_cut

// Runs a command with each mishap at each operation. Returns the mishap and the exit code.
pub fn run_until_any_mishap(command: Str, most_operations: Int) -> (Mishap, Int?) {
  (mishap, operation) = (each(Mishap.all), each(1..=most_operations))
  if mishap == :failure {
    main_host().edit_disk(disk => disk.failing_calls = [operation])
  }

  process = start_command(command)
  (exit_code, _) = pause_at(
    operation,
    most_operations,
    () => process.wait_for_exit(2m),
    () => {
      match mishap {
        :failure => {}
        :stop => process.signal(:term)
        :kill => process.signal(:kill)
        :power_cut => scenarios.power_loss()
      }
    },
  )

  main_host().edit_disk(disk => disk.failing_calls = [])
  (mishap, exit_code)
}
