fn wrapped(source: Str) -> List<(Int, Int)> {
  wrap(Prose.parse(source)).map(line => (line.start, line.end))
}

expect wrapped("") == [(0, 0)]
expect wrapped("a b\nc\n\nd") == [(0, 3), (3, 4)]
expect wrapped("{"é".repeat(62)} a b") == [(0, 2), (2, 3)]
expect wrapped("{"é".repeat(63)} a b") == [(0, 1), (1, 3)]
expect wrapped("a {"x".repeat(100)} b") == [(0, 1), (1, 2), (2, 3)]
