test gives_back {
  [], []                                 => true
  [0.0], []                              => false
  [0.5], [0.5, 0.0]                      => false
  [0.0, -2.0, 1.9e-6], [0.0, -2.0, 0.0]  => true
  [0.0, -2.0, 2.1e-6], [0.0, -2.0, 0.0]  => false
  [-2.1e-6, -2.0, 0.0], [0.0, -2.0, 0.0] => false
  [F32.nan(), 1.0], [0.0, 1.0]           => false
  [1.4e-45], [0.0]                       => true
  [2.8e-45], [0.0]                       => false
}
