// The offset between the clocks, as the user states it.
import cli

// No two timestamps are this far apart.
const limit = 100_000_000_000s

// B's clock minus A's at the start.
pub data Offset { duration: Duration }

pub Offset is Shown {
  fn text(self) -> Text { "{@duration}" }
}

pub Offset is FromText {
  misfit = "must be a length of time below 10^11 seconds, such as 0s, 250ms or -37s"

  fn read(text: Str) -> Offset? {
    unsigned = text.strip_prefix("-") else text.strip_prefix("+") else text
    if unsigned.starts_with("-") or unsigned.starts_with("+") { return none }
    Length { size } = cli.parse<Length>("busdiff", ["--size={unsigned}"]) catch _ { return none }
    if size >= limit { return none }
    Offset { duration: if text.starts_with("-") { -size } else { size } }
  }
}

// An option that's a Duration can't be negative. So what follows the sign is read as one, which
// keeps its forms the same as those of --tolerance.
data Length { size: Duration }

Length is cli.Cli
