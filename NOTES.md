# Notes

## Rules that must always hold
1. Every answer that I'm given, alone or in a frame, has as many different cameras behind it as I asked for. It's in front of each of them, within my error limit in each, and no nearer to any than my least distance. For a direction, that goes for the place that it points at.
   - This rule wins over keeping a view or a depth, as when cameras on all sides are each at exactly the least distance.
2. Each of my sightings is listed exactly once: as used by one marker, or as rejected or left over.
3. Rays that are too close to parallel give me only a direction, and never a depth.
4. Neither mismatches nor views that agree only at a place that's too near move my answer. The largest agreeing set of views is kept, and the answer fits them as well as rule 1 allows.
5. Unless a frame says that it ran out of trials, my leftover sightings agree on nothing but twins.
6. No two positions in a frame are nearer to each other than my least spacing, and the spacing removes nothing but twins.
7. An answer never says clear if its search was cut short.
8. If a marker is on a ray and in another camera's picture, it's on the line that I'm told to search.
9. Cameras at one place give me the same answer, give or take rounding, however I gave their poses.
   - Rounding can settle a tie between sets that have the same error. With a least distance of 0, it can also settle what agrees with a ray that runs exactly through another camera's lens.

The search stays fast, and doesn't have to be exact. It follows the error downhill, and can stop at a false minimum. So rules 4 and 5 can fall short without a warning, in the places that README.md lists under its known limits.

## Other rules
- The least angle is an option, 1 degree by default. Rays also count as parallel if the error limit alone could explain the angle between them.
- If two different sets of views are equally large, the one with less error is kept, and the answer says that it was a tie.
- The lens values are OpenCV's usual ones: two focal lengths, the center, and k1, k2, p1, p2 and k3. There's no fisheye model.
- The least distance, `min_distance`, is in the world's units, and is 0 by default. One that's negative, infinite or not a number fails the call.
- It's measured in a straight line from a camera's position. A place at exactly that distance is far enough, give or take rounding, and so is one that's infinitely far away.
- Views agree only if one place is within the error limit in each, and far enough from each of their cameras. That goes for the largest set, for ties and for `min_views`.
- If the best fit is too near, but the same views also agree far enough away, they're all kept. The answer is the best fit among the places that are far enough.
  - The search can miss those places if cameras on opposite sides leave only a sliver of room. At the default limit, that takes a marker within about 0.001% of the least distance from them. A wider limit makes it likelier: at 200 pixels, about 1 such rig in 1,000 loses a view with 0.1% of room.
- A camera that isn't used puts no limit on the answer. If the answer is too near to it, each of its sightings that has a ray is rejected as `:out_of_view`, whatever its error.
- Rays that point at each other along one line are parallel too.
- What the error limit could explain is taken 1% wide. It's wider still near where a lens folds, and if it's over 0.01 radians.
- Two rays give no depth if one passes through the other's camera, to within the error limit.
- A direction is a ray from the lowest-numbered camera that's used.
- One sighting alone gives no estimate, and is rejected. `Camera.ray` gives its direction.
- An unknown estimate is `:clear` if no set of `min_views` cameras agrees. Ties between smaller sets aren't reported.
- A sighting may be outside its picture. The picture's size only crops search lines.
- A lens reaches only as far from its axis as its distortion goes without folding back. Nothing beyond that is seen.
- Views that could only agree within 0.002% of the error limit may be taken to disagree.
- So may views that could only agree within the rounding of the world's coordinates. They may also give only a direction, but never a wrong one.
- A fit doesn't approach a camera closer than about 1/100,000 of the distance to the farthest camera in its set. A marker that's closer than that may lose a view, or be placed too far away.
- The order of the sightings doesn't change the estimate.

## Other rules for a frame
- The largest agreeing set of views is the first marker, and of sets that are as large, the one with less squared error. The next is chosen likewise from the sightings that are still free, passing over twins. Markers are listed in that order, positions and directions alike.
- A marker's estimate is the best fit of its own sightings, and is never unknown.
- A dot that fits two markers goes to the earlier one.
- The least spacing, `min_spacing`, is in the world's units, and is 0 by default. One that's negative, infinite or not a number fails the call, for one marker too. Locating one marker otherwise takes no notice of it.
- A twin is a set of views whose best fit is a position that's nearer than the spacing to an earlier marker's. That's measured in a straight line, and exactly that far apart is far enough, give or take rounding.
- A twin isn't listed, and makes no twins. No position is averaged, or moved to make room.
- A twin takes no sightings. They stay free for later markers, so some of them can make one, if their own best fit is beyond the spacing or is only a direction, and they can meet other dots by chance.
- A direction is never a twin, and makes none.
- A marker is tied only if a different agreeing set, of as many views, shares a sighting with it, and needs no sighting of a marker with more views. That set may be a twin, or use a twin's sightings.
- A leftover sighting has no ray, or is outdone, or else has no agreement. It's outdone at the first marker that it's within the error limit of, and that uses another sighting from its camera.
- The limit on trials is for each marker. A marker whose search ran out says unfinished, even if it's tied too. The frame says so as well, even if that search found no marker.
- Each search for a marker among a twin's sightings has a limit of its own, of the same size.
- The order of the sightings changes neither the estimates nor their order.
- The pairs take no trials, so even a limit of 0 gives markers, though they may say unfinished.
- A search that runs out doesn't end the frame, unless it found no marker.
- If two sightings are just the same, and one is used, it may be either.
