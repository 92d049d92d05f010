// Opens every saved file in the built package. The large ones are at the sizes where the cutting of
// a level into slabs and runs starts to matter.

import ../tests/saved/files

fn main() -> u8 {
  changed = files.all().filter(file => not file.has_same_cells())
  for file in changed {
    Log.line("{file.original.name} in version {file.version()} no longer opens with the same cells")
  }

  u8(not changed.is_empty())
}
