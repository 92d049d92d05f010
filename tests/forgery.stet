// Takes a file apart, so that a test can change it and have `container.assemble` seal it again.

import ../codec/container { EncodedLevel, Header }

pub fn take_apart(stored: [u8]) -> (Header, List<EncodedLevel>) {
  container.Contents { header, levels } = container.parse(stored)
  encoded = levels.map(level => {
    EncodedLevel {
      predictor: level.predictor,
      scale: level.scale,
      slabs: level.slabs.map(slab => copy slab),
    }
  })

  (header, encoded)
}
