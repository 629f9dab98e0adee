# Notes

## Open questions about the spec
- Should a marker keep every view if cameras on all sides are each at exactly the least distance? Only the one point is then far enough, and rounding seldom lands on it. Rule 7 is kept, so such a marker can lose a view, or give only a direction.

## Rules that must always hold
1. A point that I'm given is in front of every camera that supports it, and within my error limit in each.
2. Each of my sightings is listed once, as used or as rejected.
3. Rays that are too close to parallel give me only a direction, and never a depth.
4. A point has as many different cameras behind it as I asked for. No camera counts twice.
5. Mismatched sightings don't move my point: the largest agreeing set of views is kept, and the point fits them as well as the limit and my least distance allow.
   - The search doesn't have to be exact, and stays fast. It follows the error downhill, and can stop at a false minimum. So this rule can fail without a warning where cameras are in line with the marker, or a lens is about to fold. For cameras in line, about 1 direction in 1,000 fits worse than the true marker does. Losing a view, or a worse position, is far rarer.
6. If a marker is on a ray and in another camera's picture, it's on the line that I'm told to search.
7. No camera supports an answer that's nearer to it than my least distance. For a direction, that goes for the place that it points at.
8. Views that agree only at a place that's too near never push out views that agree at a proper one.
   - Finding the views that do agree is the same search as in rule 5, and can fall short in the same places. It can also miss a place that's only just far enough, as below.
9. In a frame, no sighting supports two markers. Each is listed exactly once, under one marker or as left over.
10. Every marker in a frame keeps the rules on cameras, error, distance and depth that a single marker does, which are 1, 3, 4 and 7.
11. Unless the frame says that it ran out of trials, no marker is left among my leftover sightings.
    - Whether views agree is decided by the same fit as in rule 5, and can fall short in the same places.
    - A twin isn't a marker, so leftovers may still agree on one.
12. No two positions in a frame are nearer to each other than my least spacing.
13. A frame that has no twins gets the same answer as with a spacing of 0.
14. Cameras at one place give me the same answer, give or take rounding, however I gave their poses.
    - Rounding can settle a tie between sets that have the same error. With a least distance of 0, it can also settle what agrees with a ray that runs exactly through another camera's lens.
15. An answer never says clear if its search was cut short.

## Other rules
- The least angle is an option, 1 degree by default. Rays also count as parallel if the error limit alone could explain the angle between them.
- If two different sets of views are equally large, the one with less error is kept, and the answer says that it was a tie.
- The lens values are OpenCV's usual ones: two focal lengths, the center, and k1, k2, p1, p2 and k3. There's no fisheye model.
- The least distance, `min_distance`, is in the world's units, and is 0 by default. One that's negative, infinite or not a number fails the call.
- It's measured in a straight line from a camera's position. A place at exactly that distance is far enough, give or take rounding, and so is one that's infinitely far away.
- Views agree only if one place is within the error limit in each, and far enough from each of their cameras. That goes for the largest set, for ties and for `min_views`.
- If the best fit is too near, but the same views also agree far enough away, they're all kept. The answer is the best fit among the places that are far enough.
  - The search can miss those places if cameras on opposite sides leave only a sliver of room. At the default limit, that takes a marker within about 0.001% of the least distance from them. A wider limit makes it likelier: at 200 pixels, about 1 such rig in 1,000 loses a view with 0.1% of room.
- A camera that isn't used puts no limit on the answer. If the answer is too near to it, each of its sightings that has a ray is rejected as `:out_of_view`, whatever its error.
- Rays that point at each other along one line are parallel too.
- What the error limit could explain is taken 1% wide. It's wider still near where a lens folds, and if it's over 0.01 radians.
- Two rays give no depth if one passes through the other's camera, to within the error limit.
- A direction is a ray from the lowest-numbered camera that's used.
- One sighting alone gives no estimate, and is rejected. `Camera.ray` gives its direction.
- An unknown estimate is `:clear` if no set of `min_views` cameras agrees. Ties between smaller sets aren't reported.
- A sighting may be outside its picture. The picture's size only crops search lines.
- A lens reaches only as far from its axis as its distortion goes without folding back. Nothing beyond that is seen.
- Views that could only agree within 0.002% of the error limit may be taken to disagree.
- So may views that could only agree within the rounding of the world's coordinates. They may also give only a direction, but never a wrong one.
- A fit doesn't approach a camera closer than about 1/100,000 of the distance to the farthest camera in its set. A marker that's closer than that may lose a view, or be placed too far away.
- The order of the sightings doesn't change the estimate.

## Other rules for a frame
- The largest agreeing set of views is the first marker, and of sets that are as large, the one with less squared error. The next is chosen likewise from the sightings that are still free, passing over twins. Markers are listed in that order, positions and directions alike.
- A marker's estimate is the best fit of its own sightings, and is never unknown.
- A dot that fits two markers goes to the earlier one.
- The least spacing, `min_spacing`, is in the world's units, and is 0 by default. One that's negative, infinite or not a number fails the call, for one marker too. Locating one marker otherwise takes no notice of it.
- A twin is a set of views whose best fit is a position that's nearer than the spacing to an earlier marker's. That's measured in a straight line, and exactly that far apart is far enough, give or take rounding.
- A twin isn't listed, and makes no twins. No position is averaged, or moved to make room.
- A twin takes no sightings. They stay free for later markers, so some of them can make one, if their own best fit is beyond the spacing or is only a direction, and they can meet other dots by chance.
- A direction is never a twin, and makes none.
- A marker is tied only if a different agreeing set, of as many views, shares a sighting with it, and needs no sighting of a marker with more views. That set may be a twin, or use a twin's sightings.
- A leftover sighting has no ray, or is outdone, or else has no agreement. It's outdone at the first marker that it's within the error limit of, and that uses another sighting from its camera.
- The limit on trials is for each marker. A marker whose search ran out says unfinished, even if it's tied too. The frame says so as well, even if that search found no marker.
- Each search for a marker among a twin's sightings has a limit of its own, of the same size.
- The order of the sightings changes neither the estimates nor their order.
- The pairs take no trials, so even a limit of 0 gives markers, though they may say unfinished.
- A search that runs out doesn't end the frame, unless it found no marker.
- If two sightings are just the same, and one is used, it may be either.
