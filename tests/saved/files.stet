// Files in each version of the format, and the check that they still open with the same cells.
//
// The decoder has to repeat the encoder's arithmetic exactly, and cut a level up in the same way. A
// round trip can't notice a change to either, since both sides would share it. But even reordering
// a sum could take an old file's cells past their limits, so a change that fails this check needs a
// new version of the format.

import crc
import gridpress { Cell }
import ../promise
import ./originals { Original }

const version_1 = embed "version_1/"
const version_2 = embed "version_2/"
const version_3 = embed "version_3/"
const versions_4_and_5 = embed "versions_4_and_5/"

type Checksum =
  | narrow(u32)  // The CRC-32 of the cells' bit patterns, in 4 bytes each.
  | wide(u32)    // Their CRC-32C, in 8 bytes each.

// It's of the cells that were read back when the file was written. Versions 1 and 2 agreed.
table first_checksum(original: Original) -> Checksum {
  :small          => :narrow(1589886921)
  :every_layout   => :narrow(2281984913)
  :rough          => :wide(993746625)
  :long_lines     => :wide(585700782)
  :one_row        => :wide(182607368)
  :flat           => :wide(2230114306)
  :thin           => :wide(1341720359)
  :small_planes   => :wide(3243627783)
  :thirty_seconds => :wide(1726166724)
  :full_slabs     => :wide(3212640786)
  :huge_planes    => :wide(2506350556)
  :density_32     => :wide(1018336428)
  :density_64     => :wide(2696185687)
  :wind_32        => :wide(3599621752)
  :wind_64        => :wide(3584066372)
  :absolute_32    => :wide(3099244565)
  :absolute_64    => :wide(45947453)
  :relative_32    => :wide(2181733883)
  :relative_64    => :wide(1863392629)
}

fn Checksum.matches<C: Cell>(self, cells: [C]) -> Bool {
  var sum = u32(0)
  match self {
    :narrow(expected) => {
      for found in cells { sum = crc.crc32(sum, u32(found.pattern()).le_bytes()) }
      sum == expected
    }
    :wide(expected) => {
      for found in cells { sum = crc.crc32c(sum, found.pattern().le_bytes()) }
      sum == expected
    }
  }
}

pub data File { original: Original, stored: [u8] }

pub fn all() -> List<File> {
  var found = List<File>()
  for folder in [version_1[..], version_2[..], version_3[..], versions_4_and_5[..]] {
    for (name, stored) in folder {
      original = Original.from_name(name.trim_suffix(".grdp")) else panic("each file has a grid")
      found.push(File { original, stored })
    }
  }

  found
}

pub fn File.version(self) -> u8 { @stored[4] }

pub fn File.has_same_cells(self) -> Bool {
  if @original.float_bits == 64 { @has_same_cells_as<u64>() } else { @has_same_cells_as<u32>() }
}

fn File.has_same_cells_as<C: Cell>(self) -> Bool {
  grid = gridpress.decompress<C>(@stored) catch _ { return false }
  (missing, (lowest, highest)) = (@original.missing<C>(), @original.bounds())
  grid.shape == @original.shape()
    and first_checksum(@original).matches(grid.cells)
    and promise.are_kept(@original.cells<C>(), grid.cells, @original.limit(), missing)
    and not grid.cells.any(found => promise.is_outside(found, lowest, highest, missing))
}
