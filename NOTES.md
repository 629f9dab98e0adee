# Notes

## Rules that must always hold
1. Every answer that I'm given, alone or in a frame, has as many different cameras behind it as I asked for. It's in front of each of them, within my error limit in each, and no nearer to any than my least distance. For a direction, that goes for the place that it points at.
   - This rule wins over keeping a view or a depth, as when cameras on all sides are each at exactly the least distance.
2. Each of my sightings is listed exactly once: as used by one marker, or as rejected or left over.
3. Rays that are too close to parallel give me only a direction, and never a depth.
4. Neither mismatches nor views that agree only at a place that's too near move my answer. The largest agreeing set of views is kept, and the answer fits them as well as rule 1 allows.
5. Unless a frame says that it ran out of trials, my leftover sightings agree on nothing but twins.
6. No two positions in a frame are nearer to each other than my least spacing, and the spacing removes nothing but twins.
7. An answer never says clear if its search was cut short.
8. If a marker is on a ray and in another camera's picture, it's on the line that I'm told to search.
9. Cameras at one place give me the same answer, give or take rounding, however I gave their poses.
   - Rounding can settle a tie between sets that have the same error. With a least distance of 0, it can also settle what agrees with a ray that runs exactly through another camera's lens.

The search stays fast, and doesn't have to be exact. It follows the error downhill, and can stop at a false minimum. So rules 4 and 5 can fall short without a warning, in the places that README.md lists under its known limits.

## Other rules
- Distances are measured in a straight line. Exactly the least distance or the least spacing is far enough, give or take rounding, and so is a place that's infinitely far away.
- Views agree only if one place is within the error limit in each, and far enough from each of their cameras. That goes for the largest set, for ties and for `min_views`.
- If the best fit is too near, but the same views also agree far enough away, they're all kept, at their best fit there.
- If the answer is too near to a camera, each of its sightings that has a ray is rejected as `:out_of_view`, whatever its error.
- Rays that point at each other along one line are parallel too.
- A blur is taken 1% wide. It's wider still near where a lens folds, and if it's over 0.01 radians.
- An unknown estimate is `:clear` if no set of `min_views` cameras agrees. Ties between smaller sets aren't reported.
- A sighting may be outside its picture. The picture's size only crops search lines.
- If two sightings are just the same, and one is used, it may be either.

## Other rules for a frame
- Positions and directions are listed in one order, which doesn't depend on the order of the sightings.
- Whether a set of views is a twin goes by its own best fit. So a few of a twin's sightings can make a marker, even if all of them together are too near.
- A twin makes no twins. A direction is never a twin, and makes none. No position is averaged, or moved to make room.
- The set that ties a marker may be a twin, or use a twin's sightings.
- `max_trials` is for each marker, for each search among a twin's sightings, and once more to make sure that no marker is left. Pairs take no trials, so even 0 gives markers.
- A marker whose search ran out says unfinished, even if it's tied too. Such a search doesn't end the frame, unless it found no marker.
