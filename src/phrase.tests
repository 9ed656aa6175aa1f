// With so few letters, near misses are common.
type Piece = a | b | ab
type Gap = nothing | space | hyphen | apostrophe | dot_and_space

type Pieces = List<(Piece, Gap)> where it.size <= 6
type Parts = List<Piece> where 1 <= it.size <= 3

table written(gap: Gap) -> Str {
  :nothing       => ""
  :space         => " "
  :hyphen        => "-"
  :apostrophe    => "’"
  :dot_and_space => ". "
}

// Returns each way to say a name, with a space or nothing between its parts.
fn ways_to_say(parts: [Piece]) -> List<Text> {
  if parts.size == 1 { return [parts[0].name] }
  endings = ways_to_say(parts[1..])
  endings.map(rest => "{parts[0].name} {rest}") + endings.map(rest => "{parts[0].name}{rest}")
}

test "a name is found exactly when some of the caller's whole words are a way to say it" (
  parts: Parts,
  pieces: Pieces,
) {
  said = pieces.map(((piece, gap)) => "{piece.name.upper_ascii()}{written(gap)}").join("")
  spaced = pieces.map(((piece, gap)) => "{piece.name}{if gap is :nothing { "" } else { " " }}")
  is_said = ways_to_say(parts).any(way => " {spaced.join("")} ".contains(" {way} "))
  expect Statement(said).mentions(parse(parts.map(part => part.name).join("."))) == is_said
}
