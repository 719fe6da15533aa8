// A person's part in one studio.
pub table Role | label: Str {
  artist       | "Artist"
  assistant    | "Assistant"
  editor       | "Editor"
}
