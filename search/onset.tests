test find_onset {
  []                                    => 0
  [0.0, 0.0]                            => 0
  [1.0, 0.5]                            => 0
  [0.01, -0.02, 0.01, 0.9, 1.0]         => 3
  [0.0, 0.0, -0.02, -0.05, -0.15, -1.0] => 2
  [0.0, 0.3, -0.2, 1.0]                 => 1
}
