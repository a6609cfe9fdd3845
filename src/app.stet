// The state of the interface.
import ./runner { Runner, leg }

pub data App { runner: Runner }

pub fn App.new() -> App { App { runner: Runner.new(0, 125) } }

pub fn App.tick(edit self) { @runner.step(0, 4 * leg) }
