// Recovers 3D points from where they appear in several known camera views.

pub module

import ./src/camera
import ./src/lens

pub type Vector = camera.Vector
pub type Pixel = lens.Pixel
pub type Lens = lens.Lens
pub type Camera = camera.Camera
pub type CameraError = camera.CameraError
