fn look_alike(a: Str, b: Str) -> Bool { likeness(a) == likeness(b) }

test look_alike {
  "T1", "t 01"     => true
  "T1", "T–1"      => true
  "T1-1", "T11"    => false
  "T100", "T1"     => false
  "T1", "T०१"      => true
  "T1", "\u{422}1" => false
  "T²", "T"        => false
  "*", "#"         => true
  "T100000000000000000000001", "T0100000000000000000000001" => true
  "T100000000000000000000001", "T100000000000000000000002" => false
}
