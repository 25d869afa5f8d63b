test falls {
  -0.05, 0.05             => false
  -0.050001, 0.05         => true
  -0.3, 0.3               => false
  0, 0                    => false
  -0.000001, 0            => true
  none, 0                 => false
  7, 0.05                 => false
  -0.000977, 0.0009765625 => false
  -0.000978, 0.0009765625 => true
  -2_000_000_000, 1e30    => false
}
