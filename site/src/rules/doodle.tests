import ./gestures { rumor_of }
import ./stunt { Stunt }

test "each sketch is that crow's own version of the grabbed part's path, and fits its box" (
  stunt: Stunt,
) {
  rumor = rumor_of(stunt)
  for rank, size in [55.0, 64.0, 73.0, 82.0, 91.0, 100.0] {
    path = rumor.impressions[rank].map(pose => pose.at(stunt.grip))
    (xs, ys) = (path.map(at => at.x) + [0], path.map(at => at.y) + [0])
    scale = size / F64(max(span_of(xs), span_of(ys)))
    doodle = doodle_of(rumor, rank)
    expect doodle.size == path.size
    for tick, at in doodle {
      expect (at - doodle[0] - (path[tick].to_point() - path[0].to_point()) * scale).length() < 1e-9
      expect at.max_abs_component() < size / 2.0 + 1e-9
    }
  }
}

fn span_of(values: [Int]) -> Int { (values.max() else 0) - (values.min() else 0) }
