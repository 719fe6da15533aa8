// The tests in share/ and in src/ all write a moment this way, as in "2027-03-01T18:00".
pub fn in_japan(text: Str) -> Moment { time.parse("{text}:00+09:00") else panic("not a time") }
