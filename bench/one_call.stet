// Makes one call of the package, for the scripts that need a process for each. It prints the call's
// working memory as a percentage of the grid's size, and the checksum of what it returned.
//
//     one_call compress noise 256 256 256 0.01

import cli
import crc
import gridpress { Limit, Shape }
import io
import ../tests/any_limit
import ./fields { Field }

const file: Path = "grid.grdp"

type Call = compress | decompress | refuse

// Compresses a made-up grid to grid.grdp, or decompresses that, or has it refused as over 1 MiB.
data Options {
  call: Call,
  field: Field,
  x: Size,
  y: Size,
  z: Size,
  max_error: F64,
  fraction: F64?,  // make MAX_ERROR the floor of a relative limit
  lowest: F64?,    // keep values at or over this
}

Options is cli.Cli {
  call as "CALL", field as "FIELD", x as "X", y as "Y", z as "Z", max_error as "MAX_ERROR"
}

fn main() -> u8 {
  options = cli.read<Options>("one_call") catch e { return cli.report(e) }
  shape = Shape { x: options.x, y: options.y, z: options.z }
  Usage { working_bytes, checksum } = match options.call {
    :compress => compress(options, shape)
    :decompress => decompress()
    :refuse => return refuse()
  }

  Console.print("{100 * working_bytes / (4 * shape.count())} {checksum}")
  0
}

// Working memory is the peak during the call, less what was in use before it, and less its result.
data Usage { working_bytes: Int, checksum: u32 }

fn compress(options: Options, shape: Shape) -> Usage {
  // Making a very long row would itself take several grids, so the cells are made as short ones.
  cells =
    fields.make<u32>(options.field, Shape { x: 256, y: 256, z: shape.count().ceil_div(1 << 16) })
  missing = fields.markers<u32>(options.field)
  limit: Limit = if options.fraction is some(fraction) {
    :relative(fraction, options.max_error)
  } else {
    :absolute(options.max_error)
  }

  before = memory("VmRSS:")
  stored = any_limit.compress(cells[..shape.count()], shape, limit, missing, options.lowest)
  working_bytes = memory("VmHWM:") - before - stored.size
  io.save(file, stored)
  Usage { working_bytes, checksum: crc.crc32(0, stored) }
}

fn decompress() -> Usage {
  stored = io.read(file)
  before = memory("VmRSS:")
  cells = gridpress.decompress<u32>(stored).cells
  working_bytes = memory("VmHWM:") - before - 4 * cells.size
  var checksum = u32(0)
  for bits in cells { checksum = crc.crc32c(checksum, bits.le_bytes()) }
  Usage { working_bytes, checksum }
}

// Prints the whole process's peak memory in KiB, and not the usual figures.
fn refuse() -> u8 {
  stored = io.read(file)
  _ = gridpress.decompress<u32>(stored, max_bytes: 1 << 20) catch :too_large(_) {
    Console.print("{memory("VmHWM:") / 1024}")
    return 0
  }

  Log.line("the grid wasn't refused")
  1
}

// Reads one of Linux's figures for this process, in bytes.
fn memory(label: Str) -> Int {
  status = io.read_text("/proc/self/status")
  line = status.lines().first_where(each_line => each_line.starts_with(label))
    else panic("Linux reports this figure")
  1024 * (line.trim_prefix(label).trim_suffix("kB").trim().to_int() else panic("it's in kB"))
}
