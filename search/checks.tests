test gives_back {
  [], []                                 => true
  [0.0], []                              => false
  [0.5], [0.5, 0.0]                      => false
  [0.0, -2.0, 1.9e-6], [0.0, -2.0, 0.0]  => true
  [0.0, -2.0, 2.1e-6], [0.0, -2.0, 0.0]  => false
  [-2.1e-6, -2.0, 0.0], [0.0, -2.0, 0.0] => false
  [F32.nan(), 1.0], [0.0, 1.0]           => false
  [1.4e-45], [0.0]                       => true
  [2.8e-45], [0.0]                       => false
}

test keeps_proportion {
  [], []                    => true
  [0.0], []                 => false
  [0.0], [0.0]              => true
  [-30.0, 0.0], [1.0, -2.0] => true
  [0.0, -30.1], [1.0, -2.0] => false
  [F32.nan()], [1.0]        => false
}

test has_energy {
  [], 0.0               => true
  [3.0, -4.0], 25.0002  => true
  [3.0, -4.0], 25.0003  => false
  [3.0, -4.0], 24.9997  => false
  [0.0], -1.0           => false
  [0.0], F64.nan()      => false
  [0.0], F64.infinity() => false
  [0.0], 1e-91          => true
  [0.0], 1e-89          => false
}
