// Recovers 3D points from where they appear in several known camera views.

pub module

import ./src/lens

pub type Pixel = lens.Pixel
pub type Lens = lens.Lens
