import cli
import io
import ./simulation

// Reconstructs the paths of particles from the hits that they left in a detector.
type Command =
  | simulate(Simulate)  // make up a collision, and print its hits

data Simulate {
  hits: Size = 100_000,  // how many hits it has
  seed: Int = 1,         // which collision to make
  truth: Bool,           // say in a comment which particle left each hit
}

Command is cli.Cli

fn simulate(options: Simulate) -> u8 {
  print(simulation.collide(options.seed, options.hits).file(options.truth))
}

fn print(text: Str) -> u8 {
  io.with_stdout(add => add(text)) catch e { return io.report(3, "tracks: output was lost: {e}") }

  0
}

fn main() -> u8 {
  command = cli.read<Command>("tracks") catch e { return cli.report(e) }
  match command {
    :simulate(options) => simulate(options)
  }
}
