// Times a simulation's output, compressed one field at a time and then read back. It prints each
// job's median times, and checks every cell in the first round.
//
//     load --rounds 9 ocean blocks

import cli
import gridpress { Cell, Shape }
import ../tests/promise
import ./fields { Field }

// Times the jobs that are named, or all of them.
data Options { jobs: List<Job>, rounds: Int = 7 }

Options is cli.Cli { jobs as "JOB" }

type Job = loose | tight | double | ocean | atmosphere | blocks

const cube = Shape { x: 512, y: 512, z: 512 }
const block = Shape { x: 64, y: 64, z: 64 }

fn main() -> u8 {
  options = cli.read<Options>("load") catch e { return cli.report(e) }
  rounds = max(options.rounds, 1)
  var total = 0s
  for job in if options.jobs.is_empty() { Job.all.list() } else { options.jobs } {
    Report { bytes, writing, reading } = match job {
      :loose => whole<F32>(:turbulence, cube, 1e-2, rounds)
      :tight => whole<F32>(:turbulence, cube, 1e-4, rounds)
      :double => whole<F64>(:turbulence, Shape { x: 384, y: 384, z: 256 }, 1e-3, rounds)
      :ocean => whole<F32>(:ocean, Shape { x: 1440, y: 720, z: 50 }, 0.01, rounds)
      :atmosphere => whole<F32>(:atmosphere, Shape { x: 37, y: 721, z: 1440 }, 0.01, rounds)
      :blocks => measure(in_blocks(fields.make<F32>(:turbulence, cube)), block, 1e-3, [], rounds)
    }

    Console.print("{job.name.pad_end(10)} {ms(writing)} in, {ms(reading)} out, {bytes} bytes")
    total += writing + reading
  }

  Console.print("a round    {ms(total)}")
  0
}

fn ms(time: Duration) -> Text {
  "{(1000.0 * time.float_seconds()).to_fixed(1).pad_start(6)} ms"
}

data Report { bytes: Int, writing: Duration, reading: Duration }

fn whole<C: Cell>(field: Field, shape: Shape, limit: F64, rounds: Int) -> Report {
  measure(fields.make<C>(field, shape), shape, limit, fields.markers<C>(field), rounds)
}

// Puts a cube's cells in the order of its blocks.
fn in_blocks(cells: [F32]) -> List<F32> {
  var ordered = List<F32>()
  ordered.reserve_exact(cells.size)
  for number in 0..512 {
    (x, y, z) = (number % 8 * 64, number / 8 % 8 * 64, number / 64 * 64)
    for row in 0..64 * 64 {
      ordered.extend(cells[x + 512 * (y + row % 64 + 512 * (z + row / 64))..][..64])
    }
  }

  ordered
}

// `cells` has one or more grids of this shape, and each gets its own calls.
fn measure<C: Cell>(cells: [C], shape: Shape, limit: F64, missing: [C], rounds: Int) -> Report {
  grids = cells.chunks(shape.x * shape.y * shape.z).list()
  var writing = List<Duration>(), reading = List<Duration>(), bytes = 0
  for round in 0..rounds {
    start = Clock.monotonic()
    stored = grids.map(grid => gridpress.compress(grid, shape, limit, missing))
    middle = Clock.monotonic()
    for each_stored in stored { _ = gridpress.decompress<C>(each_stored) }
    writing.push(middle - start)
    reading.push(Clock.monotonic() - middle)
    bytes = stored.sum(each_stored => each_stored.size)
    if round > 0 { continue }

    // An exact check is slow, so it isn't timed.
    for i, grid in grids {
      returned = gridpress.decompress<C>(stored[i]).cells
      if not promise.are_kept(grid, returned, :absolute(limit), missing) {
        panic("a cell of grid {i} didn't come back within {limit}")
      }
    }
  }

  Report { bytes, writing: writing.sorted()[rounds / 2], reading: reading.sorted()[rounds / 2] }
}
