// Opens files that earlier releases wrote, at the sizes where the cutting of a level into slabs and
// runs starts to matter. A round trip can't notice a change to that, since both sides would share
// it. A change that fails this script needs a new version of the format.

import crc
import gridpress { Cell }
import ../tests/saved/bounded
import ../tests/saved/originals { Original, max_error }
import ../tests/saved/relative

const version_1 = embed "../tests/saved/version_1/"
const version_2 = embed "../tests/saved/version_2/"

// The CRC-32C of the cells that each release read back from its own file. The two agreed.
table first_checksum(original: Original) -> u32 {
  :rough          => 993746625
  :long_lines     => 585700782
  :one_row        => 182607368
  :flat           => 2230114306
  :thin           => 1341720359
  :small_planes   => 3243627783
  :thirty_seconds => 1726166724
  :full_slabs     => 3212640786
  :huge_planes    => 2506350556
}

fn has_same_cells<C: Cell>(stored: [u8], original: Original) -> Bool {
  grid = gridpress.decompress<C>(stored) catch _ { return false }
  if grid.shape != original.shape() { return false }
  var checksum = u32(0)
  for at, given in original.cells<C>() {
    found = grid.cells[at]
    error = (F64(found.number()) - F64(given.number())).abs()
    if not (found.is_same(given) or error <= max_error) { return false }
    checksum = crc.crc32c(checksum, found.pattern().le_bytes())
  }

  checksum == first_checksum(original)
}

fn main() -> u8 {
  var has_failed = false
  for original in Original.all {
    for index, files in [version_1[..], version_2[..]] {
      (name, stored) = files.first_where(file => file.0 == "{original.name}.grdp")
        else panic("each grid is saved in each version")
      is_same = if original.float_bits == 64 {
        has_same_cells<u64>(stored, original)
      } else {
        has_same_cells<u32>(stored, original)
      }

      if not is_same {
        Log.line("version_{index + 1}/{name} no longer opens with the same cells")
        has_failed = true
      }
    }
  }

  for original in relative.Original.all {
    if not original.has_same_cells() {
      Log.line("version_3/{original.name}.grdp no longer opens with the same cells")
      has_failed = true
    }
  }

  for original in bounded.Original.all {
    if not original.has_same_cells() {
      Log.line("versions_4_and_5/{original.name}.grdp no longer opens with the same cells")
      has_failed = true
    }
  }

  u8(has_failed)
}
