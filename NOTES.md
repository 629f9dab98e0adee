# Notes

## Open questions about the spec
- **How close to parallel is too close?** The spec gives no angle. It's an option, 1 degree by default. Rays also count as parallel if the error limit alone could explain the angle between them.
- **What if two different sets of views are equally large?** The set with less error is kept, and the answer says that it was a tie. Refusing to answer would be the other choice.
- **Which lens values?** OpenCV's usual ones: two focal lengths, the center, and k1, k2, p1, p2 and k3. There's no fisheye model.
- **How near to a camera may a marker be?** The spec gives no distance, so it may be almost at the lens. If other cameras sight that camera itself, such as its light, any sighting of its own then agrees with them, even a mismatch. An option for the least distance would be the other choice.
- **Does the search have to be exact?** It follows the error downhill, which is fast, but can stop at a false minimum. So rule 5 can fail without a warning where cameras are in line with the marker, or a lens is about to fold. For cameras in line, about 1 direction in 1,000 fits worse than the true marker does. Losing a view, or a worse position, is far rarer. A search of every place would be much slower.

## Rules that must always hold
1. A point that I'm given is in front of every camera that supports it, and within my error limit in each.
2. Each of my sightings is listed once, as used or as rejected.
3. Rays that are too close to parallel give me only a direction, and never a depth.
4. A point has as many different cameras behind it as I asked for. No camera counts twice.
5. Mismatched sightings don't move my point: the largest agreeing set of views is kept, and the point fits them as well as the limit allows.
6. If a marker is on a ray and in another camera's picture, it's on the line that I'm told to search.

## Other rules
- Rays that point at each other along one line are parallel too.
- What the error limit could explain is taken 1% wide. It's wider still near where a lens folds, and if it's over 0.01 radians.
- Two rays give no depth if one passes through the other's camera, to within the error limit.
- A direction is a ray from the lowest-numbered camera that's used.
- One sighting alone gives no estimate, and is rejected. `Camera.ray` gives its direction.
- An unknown estimate is `:clear` if no set of `min_views` cameras agrees. Ties between smaller sets aren't reported.
- A sighting may be outside its picture. The picture's size only crops search lines.
- A lens reaches only as far from its axis as its distortion goes without folding back. Nothing beyond that is seen.
- Views that could only agree within 0.002% of the error limit may be taken to disagree.
- So may views that could only agree within the rounding of the world's coordinates. They may also give only a direction.
- A fit doesn't approach a camera closer than about 1/100,000 of the distance to the farthest camera in its set. A marker that's closer than that may lose a view, or be placed too far away.
- The order of the sightings doesn't change the estimate.
