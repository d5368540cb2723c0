// What a peer can do. Each dialect of the protocol adds to the one before it. A client names one in
// its request, and a server refuses any that's newer than itself.
must not panic

// A request begins with its dialect's `prefix`. The original has other verbs too.
pub table Dialect | prefix: Str {
  original        | ""
  untimed         | ""
  timed           | "timed "
  detailed        | "detailed "
}

// Each feature, and the dialect that it came with.
pub table Feature | since: Dialect {
  lanes           | :untimed   // a piece may go by planes or lanes
  fingerprints    | :untimed   // `fetch` and `rest` take the places of `get` and `resume`
  times           | :timed     // a piece's line says when it was sent, so receipts are true
  flow            | :detailed  // it also says whether the link has just held the server up
  warnings        | :detailed  // an excerpt may come with a `surplus` line
}

pub fn Dialect.has(self, feature: Feature) -> Bool { Int(self) >= Int(feature.since) }

// Of a request that isn't in the original dialect.
pub fn Dialect.of_prefix(request: Str) -> Dialect {
  claim result.has(:fingerprints)

  if request.starts_with(Dialect.detailed.prefix) { return :detailed }
  if request.starts_with(Dialect.timed.prefix) { :timed } else { :untimed }
}

// Those that a client should ask in, newest first. No server that's too old for times has excerpts.
pub fn Dialect.to_try(is_excerpt: Bool) -> List<Dialect> {
  Dialect.all.reversed().filter(dialect => dialect.has(:times) or not is_excerpt)
}
