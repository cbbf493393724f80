import ../math/helpers { matrix_of }

fn offered(kind: Kind, system: Str) -> List<Text> {
  rows = matrix_of(system)
  Draft(rows, kind, 0, 1).suggestions(rows).map(way => "{way.label}: {way.factor}")
}

expect offered(:add, "2 0 -3 1 9; 3 1 6 0 9") == ["Clear x: -3/2", "Clear z: 2"]
expect offered(:scale, "1 1 1; 0 -4 2") == ["Lead with 1: -1/4"]
expect offered(:scale, "2 2 2; 0 1 2").is_empty()
expect offered(each(Kind.add, Kind.scale), "1 1 1; 0 0 0").is_empty()
