// The checks of test/real_size.stet, on recordings and budgets that are too slow unless optimized.

import ../test/real_size { try_drum, try_floor, try_gated }

fn main() {
  try_drum(:tom, 192_000, 2.0, 64, 24.0)
  try_drum(:cymbal, 48_000, 4.0, 256, 25.0)
  try_drum(:snare, 48_000, 1.0, 1000, 25.0)
  try_drum(:bell, 96_000, 60.0, 64, 30.0)
  try_drum(:kick, 96_000, 60.0, 64, 20.0)
  try_gated(:kick, 96_000, 60.0, 64)
  try_gated(:tom, 192_000, 2.0, 64)
  try_gated(:cymbal, 48_000, 4.0, 256)
  try_gated(:snare, 48_000, 1.0, 1000)
  try_gated(:bell, 96_000, 60.0, 64)
  try_floor(:snare, 48_000, 0.5, 160, 50.0)
  try_floor(:snare, 192_000, 2.0, 64, 45.0)
  try_floor(:snare, 48_000, 1.0, 1000, 30.0)
  try_floor(:snare, 48_000, 1.0, 1000, 60.0)
  try_floor(:cymbal, 48_000, 4.0, 256, 30.0)
  try_floor(:bell, 96_000, 60.0, 64, 20.0)
  try_floor(:snare, 96_000, 60.0, 64, 30.0)
}
