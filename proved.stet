// This file is only here for its proofs, and the package's users can't import it.

import ./stretches { Address, Buffer, Full }

// Stands for any closure that a caller might give to `build`. A proof knows nothing about what a
// port's operation does, so it has to allow for any bytes being written.
pub port AnyFill {
  write(edit bytes: [u8])
    // It's only ever given zeros.
    proved require every byte in bytes { byte == 0 }
}

// The claims of a function that takes a closure are proved for the closures that it's given.
pub fn build_with_any_fill(edit buffer: Buffer, tag: u16, size: Size) -> Address fails Full {
  buffer.build(tag, size, (edit bytes) => AnyFill.write(edit bytes))
}
