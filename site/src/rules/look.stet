// How long an animal dances before it has to be remembered.
pub table Look | label: Str | seconds: F64 {
  study        | "Study"    | 16.0
  look         | "Look"     | 8.0
  glance       | "Glance"   | 4.0
}
