fn duration_of(text: Str) -> Duration? { Offset.read(text)?.duration }

test duration_of {
  "0s"                   => 0s
  "0"                    => 0s
  "-0s"                  => 0s
  "-37s"                 => -37s
  "+1h30m"               => 90m
  "-1.5ms"               => -1500us
  "99999999999.999999s"  => 99_999_999_999_999_999us
  "-99999999999.999999s" => -99_999_999_999_999_999us
}

test "an offset that isn't a signed length of time below 10^11 seconds is refused" {
  text = each(
    "",
    "-",
    "5",
    "soon",
    "--1s",
    "+-1s",
    "-+1s",
    "- 1s",
    "1.5us",
    "1s-",
    "100000000000s",
    "-100000000000s",
    "99999999999999999999s",
  )
  expect duration_of(text) is none
}
